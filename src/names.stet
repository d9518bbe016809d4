// Keeps each distinct name once, and gives it a number.

pub type NameId = u32

pub type Names {
  ids: Map<Text, NameId> = Map(),
  pub readonly texts: List<Text> = [],
  latest: NameId = 0,
}
  claim every id, text in @texts { @ids.get(text) is some(found) and found == id }
  claim every text, id in @ids { @texts.get(id) == text }

pub fn Names.new() -> Names { Names {} }

pub fn Names.add(edit self, name: Str) -> NameId {
  claim @texts.get(result) == name and (old @texts).is_prefix_of(@texts)
  claim @texts.size == max(old @texts.size, result + 1) and result <= old @texts.size

  // Scopes that follow each other often share a file, and comparing costs less than hashing.
  if @texts.get(@latest) == name { return @latest }
  @latest = @ids.get(name) else u32(@texts.size)
  if @latest == @texts.size {
    @ids[name] = @latest
    @texts.push(name)
  }

  @latest
}

pub fn Names.find(self, name: Str) -> NameId? {
  claim every id, text in @texts { (text == name) == (result is some(found) and found == id) }

  @ids.get(name)
}

pub fn Names.text(self, id: NameId) -> Str { @texts[id] }
