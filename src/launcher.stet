// How the watcher's loop has processes killed and started without waiting for them. Each string has
// a task that carries out its orders, so a slow start holds up no other string either.
import tasks
import ./station { Pipes }
import ./timeline { StringNumber }

const ordered = tasks.Notify.new()

pub type Order = kill | start

// What came of an order to start. There are no pipes if the process couldn't be started.
pub data Launch { string: StringNumber, pipes: Pipes? }

pub shared port Launcher = Desk { order, take_order, report, take_launch }

pub type Desk { orders: List<Deque<Order>>, launches: Deque<Launch> = Deque() }

pub fn Desk.new(strings: Size) -> Desk { Desk { orders: List.filled(strings, Deque()) } }

fn Desk.order(edit self, string: StringNumber, order: Order) {
  @orders[string].push_back(order)
  ordered.derive(string).wake_all()
}

fn Desk.take_order(edit self, string: StringNumber) -> Order? { @orders[string].pop_front() }
fn Desk.report(edit self, launch: Launch) { @launches.push_back(launch) }
fn Desk.take_launch(edit self) -> Launch? { @launches.pop_front() }

// Waits for a string's next order, unless the task is canceled.
pub fn next_order(string: StringNumber) -> tasks.Next<Order> {
  ordered.derive(string).wait_for_item(() => Launcher.take_order(string))
}
