// Two corners, side by side with a plain model that's written from NOTES.md. The mutations are
// called with no server, and after each step, everyone's screens are compared with the model.
import server/backend { Tx, fake_user }
import server/saved_state
import ../share/corner { DayLength, HouseBusker }
import ./board
import ./corners { Invitation }
import ./days
import ./festivals
import ./history
import ./lobby
import ./patter
import ./stand_in { play_out }
import ./standings { Standings }
import ./state { State }
import ./takeover { hand_over_if_due }

type Name = ann | bo | cy | di | ed
type Place = pier | quay

// Most steps are only for the host, so there's a way to ask for them, whoever they are by now.
type Actor = the_host | someone(Name)

type Action =
  | join
  | join_with_first_code
  | leave
  | leave_from_a_stale_screen
  | remove(Name)
  | replace_code
  | hire(HouseBusker)
  | dismiss(HouseBusker)
  | set_length(DayLength)
  | sit_out
  | deal_me_in
  | start
  | start_a_festival
  | start_its_next_day
  | call_it_off
  | say
  | ask_to_take_over
  | cancel_the_request
  | let_the_day_end
  | wait_half_a_week

type Steps = List<(Place, Actor, Action)> where it.size <= 40

data Festival {
  entrants: List<Text>,
  rounds: Int,
  days: List<Int> = [],
  is_called_off: Bool = false,
}

data Model {
  id: Text,
  first_code: Text,
  host: Text,
  people: List<Text>,               // in the order that they came
  request: (Text, Moment)? = none,  // who asked to take over, and when that takes effect
  house: List<HouseBusker> = [],
  sitting_out: Set<Text> = Set(),
  playing: List<Text> = [],
  on_a_break: List<Text> = [],
  days: Int = 0,
  rounds: Int = 5,
  todays_rounds: Int = 0,
  festival: Festival? = none,
  past_festivals: List<Festival> = [],  // newest first
  speakers: List<Text> = [],
  has_new_code: Bool = false,
}

fn Model.buskers(self) -> List<Text> { @people + @house.map(busker => Text(busker.title)) }

fn Model.dealt_in(self) -> List<Text> { @buskers().filter(name => not @sitting_out.has(name)) }

// Returns whether the step is allowed.
fn Model.apply(edit self, name: Str, action: Action, now: Moment) -> Bool {
  (is_on, is_full) = (@people.has(name), @buskers().size == 6)
  is_host = is_on and @host == name
  is_between_days = is_host and @playing.is_empty()
  may_start = is_between_days and @festival is none and @dealt_in().size >= 2
  match action {
    :join | :join_with_first_code => {
      if @people.is_empty() or (action is :join_with_first_code and @has_new_code) { return false }
      if is_on { return true }
      if is_full { return false }
      @people.push(name)
    }
    :leave if is_on => {
      @people.retain(other => other != name)
      _ = @sitting_out.swap_remove(name)
      @on_a_break.push(name)
      if is_host { @host = @people.first() else name }
      if is_host or @request?.0 == name { @request = none }
    }
    :remove(other) if is_host and other.name != name and @people.has(other.name) => {
      if @must_stay(other.name) { return false }
      if @request?.0 == other.name { @request = none }
      @people.retain(person => person != other.name)
      _ = @sitting_out.swap_remove(other.name)
      @has_new_code = true
    }
    :replace_code if is_host => @has_new_code = true
    :hire(busker) if is_host and @house.has(busker) => {}
    :hire(busker) if is_host and not is_full => @house.push(busker)
    :dismiss(busker) if is_host and not @must_stay(busker.title) =>
      @house.retain(other => other != busker)
    :set_length(length) if is_host => @rounds = length.rounds
    :sit_out if is_on => _ = @sitting_out.add(name)
    :deal_me_in if is_on => _ = @sitting_out.swap_remove(name)
    :start if may_start => @begin_a_day()
    :start_a_festival if may_start => {
      @festival = Festival { entrants: @dealt_in(), rounds: @rounds }
      @begin_a_day()
    }
    :start_its_next_day if is_between_days and @festival is not none => @begin_a_day()
    :call_it_off if is_between_days and @festival is not none =>
      @end_the_festival(is_called_off: true)
    :say if is_on => @speakers.push(name)
    :ask_to_take_over if is_on and not is_host and @request is none => @request = (name, now + 168h)
    :cancel_the_request if is_on and @request is not none => @request = none
    :let_the_day_end => {
      @playing.clear()
      if @festival is some(it) and it.days.size == it.entrants.size {
        @end_the_festival(is_called_off: false)
      }
    }
    :wait_half_a_week => {}
    else => return false
  }

  true
}

fn Model.must_stay(self, name: Str) -> Bool {
  @playing.has(name) or @festival?.entrants.has(name) == true
}

fn Model.begin_a_day(edit self) {
  @days += 1
  @playing = @festival?.entrants else @dealt_in()
  @todays_rounds = @festival?.rounds else @rounds
  @on_a_break = @playing.filter(name => not @dealt_in().has(name))
  if edit @festival is some(festival) { festival.days.push(@days) }
}

fn Model.end_the_festival(edit self, is_called_off: Bool) {
  ended = @festival.take() else never
  @past_festivals.insert(0, Festival { ..ended, is_called_off })
}

fn Model.pass_time(edit self, now: Moment) {
  (asker, due) = copy @request else return
  if now < due { return }
  @people.push(@people.remove(@people.find(@host) else never))
  (@host, @request) = (asker, none)
}

fn Model.code(self, db: State) -> Text { db.corners.get(@id)?.code else @first_code }

fn Model.send(self, edit db: State, edit tx: Tx, action: Action) {
  user = fake_user(tx.user_id)
  is_last = db.corners.get(@id)?.people.size == 1
  match action {
    :join => _ = corners.join(user, edit db, @code(db))
    :join_with_first_code => _ = corners.join(user, edit db, @first_code)
    :leave => corners.leave(user, edit db, @id, is_last)
    :leave_from_a_stale_screen => corners.leave(user, edit db, @id, not is_last)
    :remove(other) => corners.remove_person(user, edit db, edit tx, @id, other.name)
    :replace_code => corners.replace_code(user, edit db, edit tx, @id)
    :hire(busker) => lobby.add_house_busker(user, edit db, @id, busker)
    :dismiss(busker) => lobby.remove_house_busker(user, edit db, @id, busker)
    :set_length(length) => lobby.set_length(user, edit db, @id, length)
    :sit_out => lobby.set_sitting_out(user, edit db, @id, true)
    :deal_me_in => lobby.set_sitting_out(user, edit db, @id, false)
    :start => _ = days.start(user, edit db, edit tx, @id)
    :start_a_festival => _ = festivals.start(user, edit db, edit tx, @id)
    :start_its_next_day =>
      festivals.start_day(user, edit db, edit tx, @id, db.days_started(@id) + 1)
    :call_it_off => festivals.call_off(user, edit db, @id, db.festivals_started(@id))
    :say => patter.say(user, edit db, edit tx, @id, "Hello")
    :ask_to_take_over => takeover.ask(user, edit db, edit tx, @id)
    :cancel_the_request => takeover.cancel(user, edit db, @id)
    :let_the_day_end => play_out(edit db, @id)
    :wait_half_a_week => {}
  }
}

fn Model.check(self, db: State, name: Str) {
  user = fake_user(name)
  listed = corners.mine(user, db).first_where(corner => corner.id == @id)
  if @people.is_empty() {
    expect listed is none and corners.invitation(user, db, @first_code) fails _
    return
  }

  expect corners.invitation(user, db, @code(db)) == Invitation {
    name: "A corner",
    host: @host,
    buskers: @buskers().size,
    is_full: @buskers().size == 6,
    joined_id: if @people.has(name) { @id } else { none },
  }

  if not @people.has(name) {
    expect listed is none
    expect lobby.show(user, db, @id) fails _
    expect board.show(user, db, @id, @days) fails _
    return
  }

  expect listed is some(mine) and mine.buskers == @buskers() and mine.days_started == @days
  expect (listed?.activity == :between_days) == @playing.is_empty()
  shown = lobby.show(user, db, @id)
  expect shown.people.map(person => (Text(person.name), person.is_host, person.is_you))
    == @people.map(person => (copy person, person == @host, person == name))
  expect shown.people.all(person => person.is_sitting_out == @sitting_out.has(person.name))
  expect shown.is_sitting_out == @sitting_out.has(name)
  expect listed?.is_sitting_out == shown.is_sitting_out and shown.line_up_size == @dealt_in().size
  expect shown.house == @house and shown.is_host == (name == @host)
  expect shown.takeover.map(request => (copy request.asker, request.due)) == @request
  expect listed?.takeover == shown.takeover
  expect shown.days_started == @days and shown.is_day_in_play == not @playing.is_empty()
  expect shown.is_playing == @playing.has(name) and listed?.is_playing == shown.is_playing
  expect listed?.is_entrant == (@festival?.entrants.has(name) == true)
  expect listed?.is_entrant == shown.is_entrant
  expect patter.list(user, db, @id).map(said => (Text(said.name), said.is_yours))
    == @speakers.map(speaker => (copy speaker, speaker == name))
  if not @playing.is_empty() { @check_board(db, name) }
}

fn Model.check_board(self, db: State, name: Str) {
  day = board.show(fake_user(name), db, @id, @days)
  expect day.buskers.map(busker => copy busker.name).sorted() == @playing.sorted()
  expect day.buskers.all(busker => busker.is_house == (Name.from_name(busker.name) is none))
  for busker in day.buskers {
    expect busker.has_left == not @buskers().has(busker.name)
    expect busker.is_on_break == @on_a_break.has(busker.name)
  }

  expect day.rounds == @todays_rounds
  expect day.my_seat == day.buskers.find_where(busker => busker.name == name)
  expect day.my_cards.size == if @playing.has(name) { 3 } else { 0 }
}

fn Model.check_festivals(self, db: State) {
  if @people.is_empty() {
    expect db.festivals_started(@id) == 0
    return
  }

  shown = lobby.show(fake_user(@host), db, @id).festival?.standings
  expect (shown is none) == (@festival is none)
  if (shown, @festival) is (some(standings), some(festival)) {
    @check_standings(db, festival, standings)
    expect standings.entrants.all(it => it.has_left == not @buskers().has(it.name))
  }

  past = history.show(fake_user(@host), db, @id).festivals
  expect past.size == @past_festivals.size
  for at, festival in @past_festivals {
    @check_standings(db, festival, past[at])
    expect past[at].stage == if festival.is_called_off { :called_off } else { :played_out }
  }
}

fn Model.check_standings(self, db: State, festival: Festival, shown: Standings) {
  boards = festival.days.map(number => board.show(fake_user(@host), db, @id, number))
  expect shown.entrants.map(it => copy it.name).sorted() == festival.entrants.sorted()
  for entrant in shown.entrants {
    seats = boards.map(day => day.buskers.first_where(it => it.name == entrant.name) else never)
    expect entrant.days.map(day => day.coins) == seats.map(it => it.coins)
    expect entrant.total == seats.sum(it => it.coins)
    expect Set.of(seats.map(it => it.seat)).size == seats.size  // They have no place twice.
  }
}

// The first of `names` opens a corner, and the others join it.
fn opened(edit db: State, names: [Text]) -> Model {
  var tx = saved_state.fake_tx(names[0], Moment.epoch() + 1ms * db.corners.size())  // for a new id
  id = corners.open(fake_user(names[0]), edit db, edit tx, "A corner")
  code = lobby.show(fake_user(names[0]), db, id).code
  for name in names[1..] { _ = corners.join(fake_user(name), edit db, code) }
  Model { id, first_code: code, host: names[0], people: names }
}

test "two corners go as the plain model does" (steps: Steps) { follow(steps) }

type Interruptions = List<(Actor, Action)> where it.size <= 3

// Random steps seldom get to the end of a festival, so these come between a host's that do.
test "so does a festival, whoever comes, goes or sits out" (interruptions: [Interruptions; 8]) {
  set_time_limit(2m)
  var steps = List<(Place, Actor, Action)>()
  for action in [Action.set_length(:lunch_hour), :hire(:pip), :start_a_festival] {
    steps.push((:quay, :the_host, action))
  }

  for at, others in interruptions {
    steps += others.map(((actor, action)) => (Place.quay, actor, action))
    steps.push((:quay, :the_host, if at % 2 == 0 { :let_the_day_end } else { :start_its_next_day }))
  }

  follow(steps)
}

fn follow(steps: [(Place, Actor, Action)]) {
  var db = State()
  for name in Name.all { db.names.put(name.name, name.name) }
  var models = [opened(edit db, ["ann", "bo", "cy", "di"]), opened(edit db, ["bo", "ann"])]
  var now = Moment.epoch()
  for (place, actor, action) in steps {
    now += if action is :wait_half_a_week { 84h } else { 1s }
    edit model = models[Int(place)]
    name: Text = match actor {
      :the_host => model.host
      :someone(person) => person.name
    }

    var after = copy db, tx = saved_state.fake_tx(name, now)
    if model.apply(name, action, now) {
      model.send(edit after, edit tx, action)
      if action is not :let_the_day_end { saved_state.run_rules(db, after, edit tx) }
      expect tx.broken_rule is none
      db = after
    } else {
      expect model.send(edit after, edit tx, action) fails _
    }

    for edit corner in models {
      corner.pass_time(now)
      var later = copy db, job = saved_state.fake_tx("", now)
      hand_over_if_due(edit later, edit job, corner.id)
      saved_state.run_rules(db, later, edit job)
      expect job.broken_rule is none
      db = later
      for viewer in Name.all { corner.check(db, viewer.name) }
      corner.check_festivals(db)
    }
  }
}
