// What she has typed in the shot form and not entered. The form and the round's menu share it.

// `open_hole` is the position of the hole that's showing, unless that has ended.
pub helper typing(open_hole: Size?) {
  pub var line = ""

  // The hole that she's typing on. Spaces alone don't count.
  pub live hole = if @line.is_blank() { none } else { open_hole }

  // The line goes with its form, when she leaves the hole or it ends.
  task forget_line {
    restart on open_hole

    @line = ""
  }

  pub fn set(line: Str) { @line = line }
}
