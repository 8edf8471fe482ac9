// How much pipe to cut for one run, given what each of its ends meets. All lengths are millimeters.

// The upper bound is 1,000 km. It's only there so that sums can't overflow.
pub type Mm = Int where 1 <= it <= 1_000_000_000

// A measurement that may be the sum of several parts.
pub type Span = Int where it >= 1

// What's left on each open end of a piece, to be cut off on site.
pub type Trim = Int where 0 <= it <= 300

// One opening of a fitting.
pub data Socket {
  diameter: Mm,  // of the pipe that it takes
  face: Span,    // from the center of the fitting to the mouth of the socket
  depth: Span,   // how far the pipe enters
} where depth <= face

// The part of a run that's inside the fitting and isn't pipe: from its center to the pipe's end.
pub fn Socket.allowance(self) -> Int { @face - @depth }

// What a pipe end meets.
pub type End = open | fitted(Socket)

pub fn End.allowance(self) -> Int {
  match self {
    :open => 0
    :fitted(socket) => socket.allowance()
  }
}

// The length of the run that the fitting covers.
pub fn End.reach(self) -> Int {
  match self {
    :open => 0
    :fitted(socket) => socket.face
  }
}

// How much longer a piece is sawn for this end.
pub fn End.trim(self, per_open_end: Trim) -> Int {
  if self is :open { per_open_end } else { 0 }
}

pub type Cut = length(Mm) | too_short(needs: Int)

// These two measure an end for the claims, straight from the socket's numbers.
pub spec fn face_of(end: End) -> Int {
  if end is :fitted(socket) { socket.face } else { 0 }
}

pub spec fn depth_of(end: End) -> Int {
  if end is :fitted(socket) { socket.depth } else { 0 }
}

// A run has a cut length just when its fittings don't overlap, and then the sum is exact.
pub spec fn is_right_cut(cut: Cut, run: Int, start: End, finish: End) -> Bool {
  shortest = face_of(start) + face_of(finish)
  match cut {
    :length(pipe) => run >= shortest
      and pipe + (face_of(start) - depth_of(start)) + (face_of(finish) - depth_of(finish)) == run
    :too_short(needs) => run < shortest and needs == shortest
  }
}

pub fn cut(run: Mm, start: End, finish: End) -> Cut {
  claim is_right_cut(result, run, start, finish)

  // Nobody is handed a piece that can't reach the bottom of both sockets, or outgrows its run.
  claim if result is :length(pipe) { depth_of(start) + depth_of(finish) <= pipe <= run }

  needs = start.reach() + finish.reach()
  if run < needs { return :too_short(needs) }
  :length(run - start.allowance() - finish.allowance())
}
