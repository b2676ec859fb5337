// The three texts, just as the engineer pasted them.
import json { Json }

pub data Pasted { soundings: Text = "", tide: Text = "", lines: Text = "" }
pub Pasted is Json
