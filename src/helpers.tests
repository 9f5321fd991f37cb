import ./catalog { Catalog }

pub fn catalog_of(texts: [Str]) -> Catalog {
  var catalog = Catalog()
  for text in texts { catalog.add(text) }
  catalog
}
