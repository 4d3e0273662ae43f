// The choices that apply to the whole of a letter.
import json { Json }

// The body is written in this too. Only values are escaped.
pub type Output = text | html

pub Output is Json

pub data Style { output: Output, has_serial_comma: Bool, currency: Text }
