// The shapes that sound input files may have.
import server/scenarios { CommandResult, run_command, write_file }
import ../main { with_items }
import ./items { Item, milk }

// Their columns and rows are in no usual order, and one name needs quotes.
const exported_products: Str = embed "export/products.csv"
const exported_demand: Str = embed "export/demand.csv"

fn as_a_spreadsheet_saves(text: Str) -> Text { "\u{feff}{text.replace("\n", "\r\n")}" }

test "a spreadsheet's export is read as it is" with scenarios {
  expected = """
    product,reorder_at,top_up_to,service_target,choose_days,choose_service,choose_cost,check_days,check_service,check_cost,check_short,expected_short,result
    "nails, 2\"\"\",24,95,95.00,21,97.87,39.84,9,100.00,19.74,0,0.0,ok
    tea,7,20,95.00,21,95.60,34.90,9,97.36,16.20,1,3.4,ok
    crème,29,90,90.00,21,91.66,50.30,9,79.43,26.65,22,73.4,missed the target in the check
    """

  with_items([milk], () => {
    write_file("p", as_a_spreadsheet_saves(exported_products))
    write_file("d", as_a_spreadsheet_saves(exported_demand))
    expect run_command("p d --csv") == CommandResult { exit_code: 0, stdout: "{expected}\n" }
  })
}

test "a history may start late, end early or be missing" with scenarios {
  table_text = """
                reorder  top up  target  CHOOSE  service         CHECK  service         units  short in
    product          at      to       %    days        %   cost   days        %   cost  short   30 days  result
    all along        19      80   95.00      35    95.82  43.54     15    92.30  19.40     11      22.0  missed the target in the check
    new              23     102   95.00      16    97.54  22.14      7   100.00  10.06      0       0.0  ok
    never sold                    95.00       0                      0                                   too little history
    dropped          16     113   95.00      21    96.77  28.12     10    97.75  15.56      2       6.0  ok
    """

  all_along = [
    7, 14, 8, 8, 14, 14, 7, 7, 12, 6, 14, 8, 10, 15, 13, 7, 8, 7, 9, 11, 8, 9, 5, 11, 9, 5, 11, 9,
    6, 12, 9, 6, 11, 12, 13, 6, 12, 6, 8, 5, 13, 15, 12, 14, 8, 14, 5, 7, 6, 12,
  ]

  new = [14, 9, 5, 13, 6, 10, 7, 13, 12, 10, 12, 15, 12, 11, 6, 8, 6, 7, 5, 14, 14, 5, 6]

  dropped = [
    6, 10, 15, 7, 9, 5, 14, 12, 10, 13, 11, 8, 5, 13, 13, 5, 15, 15, 6, 14, 11, 9, 9, 6, 11, 7, 9,
    6, 6, 15, 11,
  ]

  tea = Item { case_size: 6, first_date: "2028-02-01" }
  listed = [
    Item { ..tea, name: "all along", demand: all_along },
    Item { ..tea, name: "new", first_date: "2028-02-28", demand: new },
    Item { ..tea, name: "never sold" },
    Item { ..tea, name: "dropped", demand: dropped },
  ]

  with_items(listed, () => {
    expect run_command("p d") == CommandResult { exit_code: 1, stdout: "{table_text}\n" }
  })
}
