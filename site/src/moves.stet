// Divides a line into walks, pauses and jumps. Nothing here is timed yet.
import ./humps
import ./line { Line, grass_height }
import ./rules { climbs_no_hump, has_fair_ends, is_in_grass, skips_no_turn, turns_back }
import ./slips

// The serval only turns round if the line doubles back at least this far.
const least_turn = 250

pub type MoveKind = walk | pause | jump

// A move covers the line's points from `first` to `last`, and shares those two with its neighbors.
pub data Move { kind: MoveKind, first: Size, last: Size }

// A stretch of the line is a jump if it clears the grass, and only then.
pub spec fn is_read_fairly(line: Line, move: Move) -> Bool {
  move.first <= move.last < line.size
    and (move.kind == :jump) == (any i in move.first..=move.last { line[i].height > grass_height })
    and (move.kind != :jump or has_fair_ends(line, move))
    and (move.kind != :walk or (climbs_no_hump(line, move) and skips_no_turn(line, move)))
    and (move.kind != :pause or (move.first == move.last and line[move.first].hold > 0))
}

pub fn divide(line: Line) -> List<Move> {
  claim every move in result { is_read_fairly(line, move) }
  claim result.size <= 2 * line.size

  // Only a slip is left out, and then the moves start or end with its pause.
  spec opening = result[0]
  spec closing = result[result.size - 1]
  claim result.size > 0
  claim rules.starts_fairly(line, opening.first) and (opening.first == 0 or opening.kind == :pause)
  claim rules.ends_fairly(line, closing.last)
    and (closing.last == line.size - 1 or closing.kind == :pause)

  // No other part of the line is left out, and none is used twice.
  claim every i in 1..result.size { result[i].first == result[i - 1].last }
  claim every later in 0..result.size {
    every earlier in 0..later { rules.comes_before(result[earlier], result[later]) }
  }

  // No hold is walked past, or jumped over.
  claim every i, point in line {
    if point.is_rest() {
      any move in result { move.kind == :pause and move.first == i }
    }
  }

  // The slips stay on the line, since where a jump lands can depend on what's past its pause.
  end = slips.last_meant(line)
  var moves = List<Move>(), at = slips.first_meant(line)
  loop {
    invariant moves.size <= 2 * at and at <= end
    invariant every i in 0..at {
      if line[i].is_rest() {
        any done in moves { done.kind == :pause and done.first == i }
      }
    }

    if line[at].is_rest() { moves.push(Move { kind: :pause, first: at, last: at }) }
    if at == end { return moves }
    move = next_move(line, at)
    moves.push(move)
    at = move.last
  }
}

fn next_move(line: Line, first: Size) -> Move {
  require first < line.size - 1
  claim result.first == first < result.last and is_read_fairly(line, result)
  claim every i in first + 1..result.last { not line[i].is_rest() }

  clearing = humps.next_clearing(line, first) else return walk(line, first, line.size - 1)
  takeoff = humps.takeoff(line, first, clearing)
  if takeoff > first { return walk(line, first, takeoff) }
  Move { kind: :jump, first, last: humps.run_out(line, humps.landing(line, clearing)) }
}

// A walk goes on to `limit`, unless the line rests or doubles back before that.
fn walk(line: Line, first: Size, limit: Size) -> Move {
  require first < limit < line.size
  claim result.kind == :walk and result.first == first < result.last <= limit
  claim every i in first + 1..result.last { not line[i].is_rest() }
  claim skips_no_turn(line, result)
  claim if result.last < limit and is_in_grass(line, first, limit) {
    line[result.last].is_rest() or turns_back(line, first, result.last)
  }

  var farthest = first
  for i in first + 1..=limit {
    spec start = line[first].x
    spec far = line[farthest].x

    invariant first <= farthest < i
    invariant every passed in first..i {
      (line[passed].x - start).abs() <= (far - start).abs()
        and min(start, far) - 250 < line[passed].x < max(start, far) + 250
    }

    reach = line[farthest].x - line[first].x
    offset = line[i].x - line[first].x
    retreat = if reach > 0 { reach - offset } else { offset - reach }
    if reach.abs() >= least_turn and retreat >= least_turn {
      return Move { kind: :walk, first, last: farthest }
    }

    if line[i].is_rest() { return Move { kind: :walk, first, last: i } }
    if offset.abs() > reach.abs() { farthest = i }
  }

  Move { kind: :walk, first, last: limit }
}
