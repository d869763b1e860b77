// What the browser keeps between visits.
import json { Json }
import ./block { Block }

pub const narrowest = 30
pub const widest = 96

pub type Width = Int where narrowest <= it <= widest

pub data Saved { blocks: List<Block>, width: Width }

Saved is Json
