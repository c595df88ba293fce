// The parts of the screen that explain the matrix.
import extra/term_ui as ui
import extra/tui { Run, Style }
import ./app { App }
import ./validity { Check }

pub fn verdict_line(app: App) {
  check = app.current.check
  (badge, color, detail) = match check.verdict {
    :definite => (" VALID ", tui.Color.green, "")
    :singular => (" VALID ", tui.Color.yellow, "  Singular, so it has no Cholesky factor.")
    :impossible => (" INVALID ", tui.Color.red, "  It can't be exported.")
  }

  ui.styled_text(
    runs: [
      Run { text: badge, style: Style { color, bold: true, reverse: true } },
      Run { text: " Smallest eigenvalue {eigenvalue_text(check)}.{detail}" },
    ],
    wraps: false,
  )
}

// Near 0 the estimate is mostly rounding error, so the verdict gives the sign.
fn eigenvalue_text(check: Check) -> Text {
  if check.smallest.value.abs() >= 0.000_001 { return check.smallest.value.to_fixed(6) }
  match check.verdict {
    :definite => "just above 0"
    :singular => "exactly 0"
    :impossible => "just below 0"
  }
}
