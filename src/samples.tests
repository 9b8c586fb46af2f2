// The sample dice, for the tests of other modules.
import ./body { Body }
import ./mass { Mass }
import ./shape_file
import ./solid { Solid }

const files = embed "../dice/"

pub type Sample = barrel | crystal | cube | d12 | leaning | wedge

pub fn Sample.file(self) -> Text {
  (_, bytes) = files.first_where(((name, _)) => name == "{@name}.die") else panic("no such sample")
  bytes.utf8_lossy()
}

pub fn Sample.solid(self) -> Solid { solid_of(@file()) }

pub fn solid_of(text: Str) -> Solid { Solid.new(shape_file.parse(text)) }

pub fn Sample.body(self) -> Body { body_of(@file()) }

pub fn body_of(text: Str) -> Body {
  solid = solid_of(text)
  Body.new(solid, Mass.of(solid))
}
