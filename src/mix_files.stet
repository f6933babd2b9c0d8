// A mix and its common file, as they were read.
import ./adm { Definition }
import ./document { Document }
import ./problem { Problem }

pub data Files { mix: Document, common: Document? }

pub fn Files.common_definitions(self) -> [Definition] {
  from self

  if @common is some(file) { file.definitions } else { [] }
}

pub spec fn Files.all(self) -> [Definition] { @mix.definitions + @common_definitions() }

pub fn Files.strays(self) -> List<Problem> { @mix.strays + (@common?.strays else []) }
