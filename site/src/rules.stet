// What has to be true of every scene. These never run, and are only there to be proved. They have
// numbers of their own, so that a slip in the code can't change them too.
//
// The type Scene claims `is_well_formed`, `leaves_out_just_slips`, `shares_no_line` and
// `keeps_hold`. Each part has the rules on one topic, and then any proofs of what follows from
// them. README.md names them beside its own rules.
import ./actions { Action, Kind }
import ./humps
import ./line { Height, Line, Point, grass_height }
import ./moves { Move }
import ./scene { Scene }

part rules/walks, rules/slips, rules/humps, rules/frames, rules/arcs, rules/lengths, rules/removals
part rules/geometry

pub spec fn is_well_formed(line: Line, actions: [Action]) -> Bool {
  has_no_gaps(actions)
    and crouches_and_squashes(actions)
    and every action in actions { is_faithful(line, action) }
    and every action in actions {
      match action.kind {
        :jump => has_fair_ends(line, action.move) and is_as_high_as_drawn(line, action)
        :walk => action.length >= 6
          and climbs_no_hump(line, action.move)
          and skips_no_turn(line, action.move)
        :pause => is_as_long_as_held(line, action)
        :crouch | :squash => true
      }
    }
}
