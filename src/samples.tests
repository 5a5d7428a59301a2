// Inputs that the tests share.
import ./shelf { Day }

pub fn days(demands: [u32], delay: u16) -> List<Day> {
  demands.map(demand => Day { demand, delay })
}
