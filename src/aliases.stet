// The other names that societies go by.
import json { Json }
import server/store
import ./music { Label }
import ./placeholders { is_placeholder }
import ./refusals
import ./societies { Society, unknown }

// The society that each listed name stands for.
pub type Aliases { societies: Map<Society, Society> = Map() }
  claim every name, society in @societies { name != unknown and society != unknown }

pub Aliases is store.Row

pub fn Aliases.new() -> Aliases { Aliases {} }

// The society that's credited for a composer whose list gives this name.
pub fn Aliases.society_for(self, name: Society) -> Society { @societies.get(name) else name }

// Gives these names the societies that they had in an earlier table. It's only for
// legacy_aliases.stet, and is here because it edits the private map.
pub fn Aliases.restore_legacy_names(edit self, names: Set<Society>, earlier: Aliases) {
  claim every name: Society {
    @society_for(name)
      == if names.has(name) { earlier.society_for(name) } else { (old self).society_for(name) }
  }

  for name in names {
    if earlier.societies.get(name) is some(society) {
      @societies[name] = society
    } else {
      _ = @societies.swap_remove(name)
    }
  }
}

pub data Alias { name: Label, society: Label }
pub type AliasList = List<Alias> where it.size <= 1_000

// The aliases as they're sent and shown. The list has no default, since leaving it out by mistake
// would erase them.
pub data AliasTable { aliases: AliasList }
pub AliasTable is Json

pub fn Aliases.of(sent: AliasTable) -> Aliases {
  var societies = Map<Society, Society>()
  for index, alias in sent.aliases {
    name = real_society(alias.name, "aliases[{index}].name")
    if societies.has(name) { fail refusals.listed_twice("aliases[{index}].name") }
    societies[name] = real_society(alias.society, "aliases[{index}].society")
  }

  if sent.aliases.find_where(alias => societies.has(Society.named(alias.society))) is some(index) {
    fail refusals.also_a_name("aliases[{index}].society")
  }

  Aliases { societies }
}

fn real_society(text: Str, field: Str) -> Society {
  claim if succeeds { result != unknown }

  society = Society.named(text)
  if is_placeholder(society.name) { fail refusals.placeholder(field) }
  society
}

// In byte order of name.
pub fn Aliases.view(self) -> AliasTable {
  listed = @societies.map((name, society) => Alias { name: name.name, society: society.name })
  AliasTable { aliases: listed.sorted_by(alias => alias.name[..]) }
}
