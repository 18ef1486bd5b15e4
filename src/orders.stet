// The record of the time that organizers have given, and why.
import server/saved_state
import server/store
import ./accounts { TeamName }
import ./rejection { Rejection }

const max_orders = 1_000

const units: List<Text> = [
  "m", "min", "mins", "minute", "minutes", "h", "hr", "hrs", "hour", "hours", "d", "day", "days",
]

const punctuation = ascii_set(".,:;")

// Orders count from 1, oldest first.
pub type OrderNumber = Int where it >= 1

pub type Seconds = Int where 1 <= it <= 86_400
pub type Reason = Text where 1 <= it.size <= 200 and it.bytes.all(c => c is ' '..='~')

pub type Target = team(TeamName) | all_open
pub type Action = extend(target: Target, seconds: Seconds) | postpone(deadline: Moment)

// What an organizer asks for. One that equals an earlier order's is a repeat.
pub data Instruction { action: Action, reason: Reason }

// Returns whether it's an extension that reads as if its seconds were minutes, hours or days.
pub fn Instruction.has_unit(self) -> Bool {
  (first_word, _) = @reason.cut(' ')
  @action is :extend(_, _) and units.has(first_word.trim_end_chars(punctuation).lower_ascii())
}

pub data Order {
  instruction: Instruction,
  given: Moment,
  organizer: Text,
  deadline_was: Moment,
  extended: Set<TeamName> = Set(),  // The teams that an EXTEND reached.
}

pub fn Target.covers(self, team: TeamName) -> Bool { self is :all_open or self == :team(team) }

pub type Orders { log: store.Table<OrderNumber, Order> = store.Table() }

pub Orders is store.Tables

pub fn Orders.new() -> Orders { Orders {} }

pub fn Orders.guard_rules(self, before: Orders, edit tx: saved_state.Tx) {
  tx.guard_rule("an order never changes", @log.all_old_rows(before.log, _ => false))
}

pub spec fn Orders.order_of(self, number: OrderNumber) -> Order? { @log.row(number) }

pub spec fn Orders.has(self, instruction: Instruction) -> Bool {
  any number: OrderNumber { @order_of(number)?.instruction == instruction }
}

// Whether every order is still there as it was `before`.
pub spec fn Orders.keeps_all_of(self, before: Orders) -> Bool {
  every number: OrderNumber {
    before.order_of(number) is none or identical(@order_of(number), before.order_of(number))
  }
}

// The total of the extensions that a team is shown.
pub spec fn Orders.seconds_given(self, team: TeamName) -> Int {
  @log.sum(order => order.seconds_given(team))
}

pub spec fn Order.seconds_given(self, team: TeamName) -> Int {
  if @concerns(team) and @instruction.action is :extend(_, seconds) { seconds } else { 0 }
}

pub fn Orders.find(self, instruction: Instruction) -> OrderNumber? {
  claim match result {
    some(number) => @order_of(number)?.instruction == instruction
    none => not @has(instruction)
  }

  for row in @log.all() {
    if row.read(order => order.instruction == instruction) { return row.key() }
  }

  none
}

pub fn Orders.add(edit self, take order: Order) -> OrderNumber {
  claim @keeps_all_of(old self)
  claim if succeeds { identical(@order_of(result), some(old order)) }
  claim if succeeds {
    every team: TeamName {
      @seconds_given(team) == (old self).seconds_given(team) + (old order).seconds_given(team)
    }
  }

  number = @log.size() + 1
  if number > max_orders { fail Rejection.quota }
  @log.insert(number, order)
  number
}

// Returns the action of the first order that has been added since `before`.
pub fn Orders.next_action(self, before: Orders) -> Action? {
  if @log.size() == before.log.size() { return none }
  @log.read(before.log.size() + 1, order => order.instruction.action)
}

pub fn Orders.any_given_under(self, deadline: Moment) -> Bool {
  @log.all().any(row => row.read(order => order.deadline_was == deadline))
}

// Returns a line for each order, oldest first.
pub fn Orders.lines(self) -> List<Text> {
  @log.all().map(row => row.read(order => order.line(row.key())))
}

// Returns the lines of the orders that a team may see.
pub fn Orders.lines_for(self, team: TeamName) -> List<Text> {
  var lines = List<Text>()
  for row in @log.all() {
    if row.read(order => order.concerns(team)) {
      lines.push(row.read(order => order.line(row.key())))
    }
  }

  lines
}

pub fn Orders.extended_by_name(self) -> Set<TeamName> {
  var teams = Set<TeamName>()
  for row in @log.all() {
    if row.read(order => order.instruction.action) is :extend(:team(team), _) { teams.add(team) }
  }

  teams
}

fn Order.concerns(self, team: TeamName) -> Bool {
  @instruction.action is :postpone(_) or @extended.has(team)
}

fn Order.line(self, number: OrderNumber) -> Text {
  command = match @instruction.action {
    :extend(:team(team), seconds) => "EXTEND {team} {seconds}"
    :extend(:all_open, seconds) => "EXTEND * {seconds}"
    :postpone(deadline) => "POSTPONE {deadline}"
  }

  "order {number} {@given} {@organizer} {command} {@instruction.reason}"
}
