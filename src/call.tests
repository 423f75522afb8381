import random
import ./samples

fn joined_call(max_inbox_memory: Size = 1 << 20) -> Call {
  var call = Call(max_inbox_memory)
  for side in Side.all { call.begin_join(side) }
  for side in Side.all { call.finish_join(side) }
  call
}

fn Call.send(edit self, side: Side, at: Ms, payload: Str) {
  @begin_send(side, at)
  _ = @finish_send(side, Forecast(samples.fjord()), copy payload.bytes)
}

test "a caller isn't told that nothing came while its partner could still send it" {
  var call = joined_call()
  call.begin_listen(:shore, 5000)
  expect not call.is_ready(:shore)
  call.begin_listen(:ship, 4000)
  expect call.is_ready(:ship) and not call.is_ready(:shore)
  expect call.finish_listen(:ship) is none

  call.send(:ship, 4000, "hi")
  expect call.finish_listen(:shore) == Packet { sent: 4000, arrives: 4103, payload: ['h', 'i'] }
  expect call.begin_send(:shore, 4102) fails :time_has_passed
  expect call.begin_listen(:shore, 4102) fails :time_has_passed
}

test "a partner's packets outlast it, and its silence is only trusted after a goodbye" {
  said_goodbye = each(true, false)
  var call = joined_call()
  call.send(:ship, 0, "hi")
  call.leave(:ship, said_goodbye)
  expect call.begin_join(:ship) fails :seat_taken

  call.begin_listen(:shore, 5000)
  expect call.finish_listen(:shore) is not none
  call.begin_listen(:shore, 5000)
  if said_goodbye {
    expect call.finish_listen(:shore) is none
  } else {
    expect call.finish_listen(:shore) fails :partner_lost
  }
}

test "a sender waits for a full inbox to be read, and two that wait for each other are refused" {
  var call = joined_call(max_inbox_memory: 1)
  call.send(:ship, 0, "one")
  call.send(:shore, 0, "one")
  call.begin_send(:ship, 1)
  expect not call.is_ready(:ship)

  var polite = copy call
  polite.begin_listen(:shore, 1000)
  _ = polite.finish_listen(:shore)
  expect polite.is_ready(:ship)

  call.begin_send(:shore, 1)
  for side in Side.all {
    expect call.finish_send(side, Forecast(samples.fjord()), []) fails :jammed
    call.leave(side, false)
  }

  expect call.is_over()
}

// A move's time counts from the caller's clock, so what it hears changes when it next sends.
type Move = send(after: Int, size: Int) | listen(span: Int)
type Event = sent(Packet) | lost | heard(until: Int, Packet?) | refused(CallError)

type Player {
  side: Side,
  moves: List<Move>,
  has_begun: Bool = false,
  is_done: Bool = false,
  clock: Int = 0,
  events: List<Event> = [],
}

fn Player.finish(edit self, edit call: Call, forecast: Forecast, move: Move) {
  match move {
    :send(after, size) => {
      @clock += after
      payload = List.filled(size, u8(@events.size))
      @events.push(match call.finish_send(@side, forecast, payload) {
        :arrives(arrives) => :sent(Packet { sent: @clock, arrives, payload })
        :lost(_) => :lost
      })
    }
    :listen(span) => {
      (until, packet) = (@clock + span, call.finish_listen(@side))
      @clock = max(@clock, packet?.arrives else until)
      @events.push(:heard(until, packet))
    }
  }
}

fn Player.step(edit self, edit call: Call, forecast: Forecast) {
  if @events.size == @moves.size {
    call.leave(@side, true)
    @is_done = true
  } else if @has_begun {
    @has_begun = false
    @finish(edit call, forecast, @moves[@events.size]) catch e {
      @events.push(:refused(e))
      call.leave(@side, false)
      @is_done = true
    }
  } else {
    @has_begun = true
    match @moves[@events.size] {
      :send(after, _) => call.begin_send(@side, @clock + after)
      :listen(span) => call.begin_listen(@side, @clock + span)
    }
  }
}

// Plays both scripts to the end. The ship goes next in about `ship_percent` of the times that
// either could.
fn play(
  forecast: Forecast,
  scripts: [List<Move>],
  room: Size,
  ship_percent: Int,
) -> List<List<Event>> {
  var call = joined_call(room), rng = random.new(7)
  var players = Side.all.map(side => Player { side, moves: scripts[Int(side)] })
  while not players.all(player => player.is_done) {
    able = [0, 1].filter(
      i => not players[i].is_done and (not players[i].has_begun or call.is_ready(players[i].side))
    )
    expect not able.is_empty()
    players[able[if rng.below(100) < ship_percent { 0 } else { able.size - 1 }]].step(
      edit call,
      forecast,
    )
  }

  players.map(player => player.events)
}

// With hindsight, each wait has just one right answer: the oldest unread packet, if it's due.
fn check_hearing(listener: [Event], sender: [Event]) {
  var unread = sender.filter_map(event => if event is :sent(packet) { packet } else { none })
  for event in listener {
    :heard(until, packet) = event else continue
    if unread.first() is some(first) and first.arrives <= until {
      expect packet == unread.remove(0)
    } else {
      expect packet is none
    }
  }
}

fn random_move(edit rng: random.Rng) -> Move {
  time = [0, 0, 1, 50, 102, 103, 104, 500, 3000][rng.below(9)]
  if rng.below(5) < 2 { :send(time, [2, 2, 72, 9000][rng.below(4)]) } else { :listen(time) }
}

test "the same scripts give the same deliveries, whichever caller runs ahead" (seed: u32) {
  forecast = Forecast(samples.fjord(), each(samples.jitters))
  var rng = random.new(seed)

  // Both begin shortly before the cliff.
  scripts = List.filled_by(
    2,
    _ => [Move.listen(12_000)] + List.filled_by(rng.below(28), _ => random_move(edit rng)),
  )
  for room in [1 << 20, 200] {
    events = play(forecast, scripts, room, 50)
    for ship_percent in [0, 20, 80, 100] {
      expect play(forecast, scripts, room, ship_percent) == events
    }

    check_hearing(events[0], events[1])
    check_hearing(events[1], events[0])
  }
}
