// The trace and the file of policies, and what happens when an output can't be written.
import server/scenarios {
  CommandResult, check_all_or_nothing, read_file, run_command, start_command, write_file,
}
import ../policies_file
import ../main { refusal, with_items }
import ../stock_trace
import ./items { Item, demand_file, empty_shelves, milk, salt, ten_a_day }

test "the trace has every day of each recommendation" with scenarios {
  expected = """
    product,date,part,opening,ordered,delivered,demand,supplied,short,closing,on_order
    milk,2026-03-01,choose,10,10,0,10,10,0,0,10
    milk,2026-03-02,choose,0,10,10,10,10,0,0,10
    milk,2026-03-03,check,0,10,10,10,10,0,0,10
    milk,2026-03-04,check,0,10,10,25,10,15,0,10
    """

  with_items([milk, salt], () => {
    expect run_command("p d --trace t") == run_command("p d")
    expect read_file("t") == "{expected}\n"
  })
}

test "a trace that's printed comes before the report" with scenarios {
  with_items([milk, salt], () => {
    printed = run_command("p d --trace t").stdout
    expect run_command("p d --trace /dev/stdout").stdout == "{read_file("t") else ""}{printed}"
  })
}

test "every tested policy can be listed" with scenarios {
  with_items([milk, salt], () => {
    expect run_command("p d --policies all").exit_code == 1
    listed = read_file("all") else ""
    expect listed.lines().size == 1 + 2 * 512
    expect listed.contains("\nmilk,10,11,2,0,0,100.00,0.000000,yes\n")
    expect listed.contains("\nsalt,0,4,1,1,3,50.00,2.500000,no\n")
  })
}

test "a product with no day to choose on has no policies and no trace" with scenarios {
  with_items([milk, salt], () => {
    expect run_command("p d --choose-on 24 --policies all --trace t").exit_code == 1
    expect read_file("all") == policies_file.header
    expect read_file("t") == stock_trace.header
  })
}

test "an output never replaces an input, or the other output" with scenarios {
  with_items([milk, salt], () => {
    expect run_command("p d --trace ./d") == refusal("./d would overwrite d")
    expect run_command("p d --policies p") == refusal("p would overwrite p")
    expect run_command("p d --trace t --policies ./t") == refusal("./t would overwrite t")
    expect (read_file("t") else "").starts_with(stock_trace.header)
  })
}

test "an input that the trace would replace is left as it was" with scenarios {
  tea = Item { delay_days: 1, demand: ten_a_day(5) }
  with_items([tea], () => {
    expect run_command("p d --trace ./d") == refusal("./d would overwrite d")
    expect read_file("d") == demand_file([tea])
  })
}

test "a trace that can't be saved is reported" with scenarios {
  with_items([milk, salt], () => {
    expect run_command("p d --trace nowhere/t")
      == CommandResult { exit_code: 3, stderr: "reorder: nowhere/t: no such file or folder\n" }
  })
}

test "a reader that goes away ends the tool with 141" with scenarios {
  with_items([milk, salt], () => {
    process = start_command("p d")
    process.close_output()
    expect process.wait_for_exit(1m) == 141
  })
}

test "whatever fails, the trace is the old one or the new one" with scenarios {
  with_items(empty_shelves, () => {
    write_file("t", "an earlier trace")
    check_all_or_nothing("p d --service 50 --trace t")
  })
}
