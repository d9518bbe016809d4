// Keeps each distinct name once, and gives it a number.

pub type NameId = u32

pub type Names { ids: Map<Text, NameId> = Map(), texts: List<Text> = [] }

pub fn Names.new() -> Names { Names {} }

pub fn Names.add(edit self, name: Str) -> NameId {
  if @ids.get(name) is some(id) { return id }
  id = u32(@texts.size)
  @ids[name] = id
  @texts.push(name)
  id
}

pub fn Names.find(self, name: Str) -> NameId? { @ids.get(name) }
pub fn Names.text(self, id: NameId) -> Str { @texts[id] }
