// Calls the school's older module, legacy/pen_checker.py. old_checker.py answers the port.
import ./grid { Stroke }

// Why a program can't be run, in words for its author.
pub data BadMoves { reason: Text }

// The module limits a program's moves itself, so these calls need no time limit.
pub port OldChecker {
  trace_moves(moves: Str) readonly -> List<Stroke> fails BadMoves
  accepts(answer: Str, moves: Str) readonly -> Bool fails BadMoves
}
