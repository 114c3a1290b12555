// The players, and the one-way delay on each connection between them.
import csv
import unicode
import ./sheet { BadInput, Row }
import ./units { Delay, Player, Seconds }

pub type Network {
  pub readonly players: List<Text>,
  pub readonly delays: Map<(Player, Player), Delay>,
}

data DelayRow { from: Text, to: Text, delay_ms: F64 }

DelayRow is csv.Csv

// Players are numbered in the order that the file first names them. Every connection has to be
// listed in both directions, since the two often differ.
pub fn read(text: Str) -> Network {
  claim if succeeds {
    every from in 0..result.players.size {
      every to in 0..result.players.size { from == to or result.delays.has((from, to)) }
    }
  }

  var network = Network { players: [], delays: Map() }
  for row in delay_rows(text) { network.add(row) }

  for from, sender in network.players {
    for to, listener in network.players {
      if from != to and not network.delays.has((from, to)) {
        fail BadInput { message: "the delay from {sender} to {listener} is missing" }
      }
    }
  }

  network
}

// Reads a delays file that need only list the directions that would change.
pub fn Network.with_changes(self, text: Str) -> Network {
  // No player or connection is lost, so the passages can be replayed with the result.
  claim if succeeds {
    result.players == @players and every connection, _ in @delays { result.delays.has(connection) }
  }

  var changed = Network { players: @players, delays: Map() }
  for row in delay_rows(text) {
    changed.add(row)
    if changed.players.get(@players.size) is some(stranger) {
      fail row.problem("the real delays don't name the player \"{stranger}\"")
    }
  }

  var tried = copy self
  for connection, delay in changed.delays { tried.delays[connection] = delay }
  tried
}

fn delay_rows(text: Str) -> List<Row<DelayRow>> {
  rows = sheet.rows<DelayRow>(text)
  if rows.is_empty() { fail BadInput { message: "it lists no delays" } }
  rows
}

fn Network.add(edit self, row: Row<DelayRow>) {
  DelayRow { from, to, delay_ms } = row.cells
  if from.is_empty() or to.is_empty() { fail row.problem("a player's name is blank") }
  connection = (@enroll(from), @enroll(to))
  if connection.0 == connection.1 { fail row.problem("{from} is at both ends of the connection") }
  if @delays.has(connection) {
    fail row.problem("the delay from {from} to {to} was already given")
  }

  @delays[connection] =
    delay_from_ms(delay_ms) else fail row.problem("the delay is negative or too large")
}

fn delay_from_ms(ms: F64) -> Delay? { Delay.of(try sheet.rounded<Seconds>(ms / 1000.0)) }

fn Network.enroll(edit self, name: Str) -> Player {
  if @find(name) is some(player) { return player }
  @players.push(name)
  @players.size - 1
}

pub fn Network.find(self, name: Str) -> Player? {
  key = unicode.name_key(name)
  @players.find_where(player => unicode.name_key(player) == key)
}

// How long after `from` plays a note `to` hears it.
pub fn Network.delay(self, from: Player, to: Player) -> Delay {
  @delays.get((from, to)) else panic("two different players always have a connection")
}

// The same players, with no delay but that between these two.
pub fn Network.only_between(self, first: Player, second: Player) -> Network {
  var isolated = copy self
  for connection, edit delay in isolated.delays {
    if connection != (first, second) and connection != (second, first) { delay = 0 }
  }

  isolated
}

pub fn Network.longest_delay(self) -> Delay {
  @delays.values().max() else panic("a network has a connection")
}
