// The message that's being written, and all that can be done to it.
import ./layout { lay_out }
import ./reader { read_text }
import ./samples
import ./sections { spans }

pub const narrowest = 30
pub const widest = 96

pub type Width = Int where narrowest <= it <= widest

pub var blocks = read_text(samples.thread)
pub var width: Width = 72

pub live laid_out = lay_out(@blocks, @width)
pub live section_spans = spans(@blocks)

pub fn set_width(columns: Width) { @width = columns }
