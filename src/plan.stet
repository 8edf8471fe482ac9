// Fits a whole job: the parts at each junction, and the pieces of pipe for each run. This file has
// the plan and its claims, and `make` takes one step from each of the files in src/plan.
import ./assembly { Assembly, Outlet }
import ./catalog { Catalog }
import ./cutting { Cut, End, Mm, Span, Trim }
import ./job { Job, JobError, Run, Spot }
import ./junction { Arm, Role }
import ./sawing { CuttingPlan, Saw, Wanted }
import ./splitting { Ends }

part plan/junctions, plan/long_runs, plan/pieces, proofs/plan

// `assembly` has an outlet for each of the arms.
pub data Junction { name: Text, node: Size, arms: List<Arm>, assembly: Assembly }

// A to Z, and then AA, as a spreadsheet names its columns.
fn junction_name(index: Size) -> Text {
  letter = "{Char(u8(65 + index % 26))}"
  if index < 26 { letter } else { junction_name(index / 26 - 1) + letter }
}

// The fitting that a pipe end meets. `junction` is an index in the plan.
pub data Meeting { junction: Size, outlet: Outlet }

// What's cut in one go. `stated` is its part of the run, from center to center.
pub data Piece { stated: Mm, start: Meeting?, finish: Meeting?, cut: Cut }

// The pipe for one whole run. An end that meets nothing is open.
pub type Pipe {
  pub readonly run: Run,
  pub readonly start: Meeting?,
  pub readonly finish: Meeting?,
  pub readonly cut: Cut,  // as if it were in one piece
  pub readonly pieces: List<Piece>,
}
  claim is_open_or_fits(@start, @run) and is_open_or_fits(@finish, @run)
  claim cutting.is_right_cut(@cut, @run.length, end_at(@start), end_at(@finish))
  claim 1 <= @pieces.size <= splitting.most_pieces
    and @pieces[0].start == @start
    and @pieces[@pieces.size - 1].finish == @finish
  claim every piece in @pieces {
    is_right_piece(piece, @run) and (piece.cut is :length(_)) == (@cut is :length(_))
  }

  // No part of the run is lost or gained by splitting it.
  claim @pieces.sum(piece => piece.stated) == @run.length

// After the job's own junctions, there's one for each of `joints`, where two pieces of a run meet.
// Their nodes follow the job's in the same way.
pub data Plan {
  title: Text,
  junctions: List<Junction>,
  joints: List<Spot>,
  pipes: List<Pipe>,
  trim: Trim,
  cutting_plan: CuttingPlan,
}

pub fn Plan.runs(self) -> List<Run> {
  // The claim about flags calls this too, so it has to be right by itself.
  claim result.size == @pipes.size and every i, pipe in @pipes { result[i] == pipe.run }

  @pipes.map(pipe => pipe.run)
}

spec fn is_open_or_fits(end: Meeting?, run: Run) -> Bool {
  if end is some(meeting) { assembly.takes(meeting.outlet, run.diameter) } else { true }
}

spec fn is_right_piece(piece: Piece, run: Run) -> Bool {
  is_open_or_fits(piece.start, run)
    and is_open_or_fits(piece.finish, run)
    and cutting.is_right_cut(piece.cut, piece.stated, end_at(piece.start), end_at(piece.finish))
}

fn end_at(end: Meeting?) -> End {
  // Pipe's claim calls this too, so it has to be right by itself.
  claim (result is :open) == (end is none)
  claim if end is some(meeting) {
    result is :fitted(socket) and socket == meeting.outlet.mouth()
  }

  if end is some(meeting) { :fitted(meeting.outlet.mouth()) } else { :open }
}

fn Piece.new(stated: Mm, take start: Meeting?, take finish: Meeting?) -> Piece {
  cut = cutting.cut(stated, end_at(start), end_at(finish))
  Piece { stated, start, finish, cut }
}

// How much longer the piece is sawn, for both of its ends together.
pub fn Piece.trim(self, per_open_end: Trim) -> Int {
  end_at(@start).trim(per_open_end) + end_at(@finish).trim(per_open_end)
}

// There's none if the piece is too short to be cut.
pub fn Piece.sawn(self, trim: Trim) -> Span? {
  :length(cut) = @cut else return none
  cut + @trim(trim)
}

// These two measure a piece for the claims.
pub spec fn open_ends_of(piece: Piece) -> Int {
  (if piece.start is none { 1 } else { 0 }) + (if piece.finish is none { 1 } else { 0 })
}

pub spec fn is_sawn_to(piece: Piece, sawn: Int, trim: Int) -> Bool {
  piece.cut is :length(cut) and sawn == cut + open_ends_of(piece) * trim
}

fn Pipe.new(run: Run, take start: Meeting?, take finish: Meeting?) -> Pipe {
  proved require is_open_or_fits(start, run) and is_open_or_fits(finish, run)
  claim result.run == run and result.pieces.size == 1

  whole = Piece(run.length, start, finish)
  Pipe { run, start, finish, cut: whole.cut, pieces: [whole] }
}

// The run's number, with a letter if it has several pieces. `index` is the run's in the job.
pub fn Pipe.piece_name(self, index: Size, piece: Size) -> Text {
  // The claim about the cut list calls this too, so it has to be right by itself.
  claim if @pieces.size == 1 { result == "{index + 1}" }

  if @pieces.size == 1 { "{index + 1}" } else { "{index + 1}{Char(u8(97 + piece))}" }
}

pub fn make(work: Job, stock: Catalog, saw: Saw = 0, trim: Trim = 0) -> Plan {
  // No run is dropped, added or changed.
  claim if succeeds { result.pipes.map(pipe => pipe.run) == work.runs }
  claim if succeeds {
    every fitted in result.junctions { assembly.is_stocked(fitted.assembly, stock) }
  }

  // An end is only open if nothing else is at its node.
  claim if succeeds {
    every i, pipe in result.pipes {
      is_right_end(pipe.start, pipe.run.from, start_arm(i, pipe.run), work.runs, result.junctions)
        and is_right_end(pipe.finish, i + 1, finish_arm(i, pipe.run), work.runs, result.junctions)
    }
  }

  // No node has two fittings, and each fitting is the one that its node needs.
  claim if succeeds { are_in_order(result.junctions) }
  claim if succeeds {
    every fitted in result.junctions {
      has_best_parts(fitted, work.runs, stock)
        and if fitted.node <= work.runs.size {
          is_right_fitting(fitted, work.runs)
        } else {
          is_right_joint(fitted, work.runs)
        }
    }
  }

  // Just the runs that are too long are split, and their pieces are joined.
  claim if succeeds {
    every i, pipe in result.pipes { is_cut_to_stock(i, pipe, result.junctions, stock, trim) }
  }

  claim if succeeds {
    result.trim == trim
      and result.cutting_plan.saw == saw
      and sawing.supplies(
        result.cutting_plan.lengths,
        pieces_to_cut(result.pipes, trim),
        stock,
        saw,
      )
  }

  runs = work.runs
  var (junctions, pipes) = fit_junctions(runs, stock)
  joints = split_long_runs(runs, edit pipes, edit junctions, stock, trim)
  cutting_plan = sawing.arrange(pieces_to_cut(pipes, trim), stock, saw)
  Plan { title: work.title, junctions, joints, pipes, trim, cutting_plan }
}
