// The top line of the screen, which says whether the matrix is valid.
import extra/term_ui as ui
import extra/tui { Run, Style }
import ./app { App }
import ./validity { Check }

pub fn show(app: App) {
  if app.mode is :previewing(_) {
    return banner(" PREVIEW ", :cyan, "This matrix is valid. Yours hasn't changed yet.")
  }

  check = app.current.check
  smallest = "Smallest eigenvalue {eigenvalue_text(check)}."
  match check.verdict {
    :definite => banner(" VALID ", :green, smallest)
    :singular => banner(" VALID ", :yellow, "{smallest}  Singular, so it has no Cholesky factor.")
    :impossible => banner(" INVALID ", :red, "{smallest}  It can't be exported.")
  }
}

fn banner(badge: Str, color: tui.Color, text: Str) {
  style = Style { color, bold: true, reverse: true }
  ui.styled_text([Run { text: badge, style }, Run { text: " {text}" }], wraps: false)
}

// Near 0 the estimate is mostly rounding error, so the verdict gives the sign.
fn eigenvalue_text(check: Check) -> Text {
  if check.smallest.value.abs() >= 0.000_001 { return check.smallest.value.to_fixed(6) }
  match check.verdict {
    :definite => "just above 0"
    :singular => "exactly 0"
    :impossible => "just below 0"
  }
}
