// The pictures that can be hidden. In pictures.txt, each begins with a line of its title and any
// other words that name it.

pub data Picture { title: Text, other_names: List<Text>, lines: List<Text> }

const source: [u8] = embed "pictures.txt"
pub const pictures: List<Picture> = read_pictures(source.utf8_lossy())

fn read_pictures(text: Str) -> List<Picture> {
  var found = List<Picture>()
  for line in text.lines() {
    if line.strip_prefix("name: ") is some(heading) {
      names: List<Text> = heading.words().map(word => copy word)
      found.push(Picture { title: names[0], other_names: copy names[1..], lines: [] })
    } else {
      last = found.size - 1
      found[last].lines.push(line)
    }
  }

  found
}

pub fn Picture.width(self) -> Int { @lines.map(line => line.size).max() else 0 }

pub fn Picture.height(self) -> Int { @lines.size }

pub fn Picture.glyphs(self) -> List<u8> {
  @lines.flat_map(line => line.bytes.filter(byte => byte != ' '))
}

pub fn titles() -> List<Text> { pictures.map(picture => picture.title).sorted() }

// The title of the picture that `word` names, if any does.
pub fn title_for(word: Str) -> Text? {
  picture = try pictures.first_where(each => each.title == word or each.other_names.has(word))
  picture.title
}
