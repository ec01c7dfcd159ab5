// Says how far a part of her game has moved, on a chart or a plan.
import ../rules/spell { Shift }
import ./words { signed }

pub view ShiftLine(shift: Shift) {
  <p class="change">
    <strong>{signed(shift.change())}</strong>
    " a round, from {signed(shift.earlier)} to {signed(shift.recent)}"
  </p>
}
