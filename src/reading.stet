// What's known about one page before it's compared with any other.
import ./deck { Content, Quote }
import ./letters
import ./names { Deals }

// `name` is an index in the old deal's own names.
pub data Mention { name: Size, quote: Quote }

pub data Reading { mentions: List<Mention> = [] }

pub fn Reading.new(content: Content, deals: Deals) -> Reading {
  var reading = Reading {}
  for section in content {
    folded = letters.of(section.text)
    for found in deals.stale_names(section.text, folded) {
      quote = section.quote(folded[found.from].start, folded[found.to - 1].end)
      reading.mentions.push(Mention { name: found.phrase, quote })
    }
  }

  reading
}
