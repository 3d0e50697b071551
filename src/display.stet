// How a name or a quote is printed. Decisions are copied from the report, so their quotes are
// compared in this form too.
import printf

// A line break or an escape mustn't let a text pass for part of the report.
pub fn shown(text: Str) -> Text { printf.replace_control_chars(text) }
