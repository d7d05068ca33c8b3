// How the watcher's loop has processes killed and started without waiting for them. Each string has
// a task that carries out its orders, so a slow start holds up no other string either.
import tasks
import ./station { Pipes }
import ./timeline { StringNumber }

const ordered = tasks.Notify.new()

pub type Order = kill | start

// What came of an order to start. There are no pipes if the process couldn't be started.
pub data Launch { string: StringNumber, pipes: Pipes? }

// How many starts have been ordered so far, and how many of those are over.
pub data Starts { ordered: Int = 0, reported: Int = 0 }

pub shared port Launcher = Desk { order, take_order, report, take_launch, starts }

pub type Desk {
  orders: List<Deque<Order>>,
  launches: Deque<Launch> = Deque(),
  counts: Starts = Starts {},
}

pub fn Desk.new(strings: Size) -> Desk { Desk { orders: List.filled(strings, Deque()) } }

fn Desk.order(edit self, string: StringNumber, order: Order) {
  @orders[string].push_back(order)
  if order is :start { @counts.ordered += 1 }
  ordered.derive(string).wake_all()
}

fn Desk.take_order(edit self, string: StringNumber) -> Order? { @orders[string].pop_front() }
fn Desk.take_launch(edit self) -> Launch? { @launches.pop_front() }
fn Desk.starts(self) -> Starts { @counts }

fn Desk.report(edit self, launch: Launch) {
  @launches.push_back(launch)
  @counts.reported += 1
}

// Waits for a string's next order, unless the task is canceled.
pub fn next_order(string: StringNumber) -> tasks.Next<Order> {
  ordered.derive(string).wait_for_item(() => Launcher.take_order(string))
}
