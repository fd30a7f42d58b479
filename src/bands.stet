// A band is a set of episodes that share a row, with at most one from each book.
import ./story { Book, Place }

// Every episode is in one band, whose members are listed from left to right.
pub type Bands { members: List<List<Place>>, band_of: List<List<Int>> }

// Each episode starts in a band by itself.
pub fn Bands.new(books: [Book]) -> Bands {
  var members = List<List<Place>>(), band_of = List<List<Int>>()
  for book, telling in books {
    band_of.push(List.filled_by(telling.episodes.size, index => members.size + index))
    for index in 0..telling.episodes.size { members.push([Place { book, index }]) }
  }

  Bands { members, band_of }
}

pub fn Bands.around(self, place: Place) -> [Place] { @members[@band_of[place.book][place.index]] }

// Whether the two can share a row without any book's having to change its order.
pub fn Bands.can_join(self, from: Place, to: Place) -> Bool {
  not @must_be_above(from, to) and not @must_be_above(to, from)
}

// Adds `to`, which is still by itself, to the right end of the band that has `from`.
pub fn Bands.join(edit self, from: Place, to: Place) {
  require @around(to).size == 1 and @around(from).all(member => member.book < to.book)

  band = @band_of[from.book][from.index]
  @members[@band_of[to.book][to.index]].clear()
  @members[band].push(to)
  @band_of[to.book][to.index] = band
}

// Follows the books down from `upper`, crossing from one to another wherever a band joins them.
fn Bands.must_be_above(self, upper: Place, lower: Place) -> Bool {
  // In each book, the episodes from this index on are known to be below `upper`.
  var first_below = @band_of.map(book => book.size)
  var starts = @around(upper).map(member => Place { ..member, index: member.index + 1 })
  while starts.pop() is some(start) {
    if start.book == lower.book and start.index <= lower.index { return true }

    for index in start.index..first_below[start.book] {
      for member in @around(Place { book: start.book, index }) {
        if member.book == lower.book and member.index <= lower.index { return true }
        if member.book != start.book { starts.push(member) }
      }
    }

    first_below[start.book] = min(first_below[start.book], start.index)
  }

  false
}
