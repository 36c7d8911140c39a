// A book of recipes, and which of them a batch gets.
import ./batches { Batch }
import ./input { InputError }
import ./names { name_key }
import ./recipes { Recipe }

// Names and beginnings are spelled as in the book, and each line is a line of the book.
pub data NamedRecipe { name: Text, line: Size, recipe: Recipe }
pub data Beginning { text: Text, line: Size, position: Size }

// A position is a recipe's place in the book, and the Maps' keys are those of name_key.
pub type Book {
  pub readonly recipes: List<NamedRecipe> = [],
  positions: Map<Text, Size> = Map(),
  pub readonly beginnings: Map<Text, Beginning> = Map(),
  longest_beginning: Size = 0,
}
  // No name or beginning is empty, or is in the book twice.
  claim every position, named in @recipes { @positions.get(name_key(named.name)) == position }
  claim every key, position in @positions {
    position < @recipes.size and name_key(@recipes[position].name) == key and key.size > 0
  }
  claim every key, beginning in @beginnings {
    key == name_key(beginning.text)
      and 0 < key.size <= @longest_beginning
      and beginning.position < @recipes.size
  }

pub type Reason = named_on(Size) | begins_with(Text)
pub data Choice { position: Size, reason: Reason }

pub fn Book.new() -> Book { Book {} }

// Adds a recipe, with the beginnings that are listed for it on `batches_line`.
pub fn Book.add(edit self, take named: NamedRecipe, beginnings: [Str], batches_line: Size) {
  claim if succeeds { @recipes == old @recipes + [old named] }

  // Its beginnings lead to it, and it takes none from another recipe.
  claim if succeeds {
    every text in beginnings {
      @beginnings.get(name_key(text)) is some(added) and added.position == old @recipes.size
    }
  }

  claim every key, beginning in old @beginnings { @beginnings.get(key) == beginning }

  key = name_key(named.name)
  if key.is_empty() {
    fail InputError { line: named.line, message: "this recipe has no name" }
  }

  if @positions.get(key) is some(earlier) {
    fail InputError {
      line: named.line,
      message: "\"{named.name}\" is already the name of the recipe on line {@recipes[earlier].line}",
    }
  }

  position = @recipes.size
  @recipes.push(named)
  @positions[key] = position
  for text in beginnings {
    @add_beginning(Beginning { text, line: batches_line, position })
  }
}

fn Book.add_beginning(edit self, take beginning: Beginning) {
  proved require beginning.position < @recipes.size

  key = name_key(beginning.text)
  line = beginning.line
  if key.is_empty() {
    fail InputError {
      line,
      message: "a beginning is empty: list them as in \"batches dark-, 70%\"",
    }
  }

  if @beginnings.get(key) is some(earlier) {
    fail InputError {
      line,
      message: "\"{beginning.text}\" was already listed on line {earlier.line}",
    }
  }

  @longest_beginning = max(@longest_beginning, key.size)
  @beginnings[key] = beginning
}

pub fn Book.position_of(self, name: Str) -> Size? {
  claim if result is some(position) { position < @recipes.size }
  claim every position, named in @recipes {
    (result == position) == (name_key(named.name) == name_key(name))
  }

  @positions.get(name_key(name))
}

// The log names the recipe, or else it's the one with the longest beginning that the name has.
pub spec fn Book.settles(self, batch: Batch, choice: Choice) -> Bool {
  if batch.naming is some(naming) {
    return choice.position == naming.position
      and choice.reason is :named_on(line)
      and line == naming.line
  }

  name = name_key(batch.name)
  any key, beginning in @beginnings {
    name.starts_with(key)
      and choice.position == beginning.position
      and choice.reason is :begins_with(text)
      and text == beginning.text
      and every other, _ in @beginnings { not name.starts_with(other) or other.size <= key.size }
  }
}

pub spec fn Book.leaves_open(self, batch: Batch) -> Bool {
  batch.naming is none and every key, _ in @beginnings { not name_key(batch.name).starts_with(key) }
}

// Returns none if neither the log nor the book settles it.
pub fn Book.choose(self, batch: Batch) -> Choice? {
  claim if result is some(choice) { @settles(batch, choice) } else { @leaves_open(batch) }

  if batch.naming is some(naming) {
    return Choice { position: naming.position, reason: :named_on(naming.line) }
  }

  // Looking up each beginning of the name takes no longer in a large book than in a small one.
  key = name_key(batch.name)
  prove every other, _ in @beginnings {
    if key.starts_with(other) { key.is_boundary(other.size) }
  } by {
    utf8_match(key, other, 0)
  }

  for size in reverse 0..min(key.size, @longest_beginning) + 1 {
    invariant every other, _ in @beginnings { not key.starts_with(other) or other.size < size }

    if key.slice(0, size) is some(start) and @beginnings.get(start) is some(beginning) {
      return Choice { position: beginning.position, reason: :begins_with(beginning.text) }
    }
  }

  none
}

// The recipe that a beginning is listed for, wherever that recipe stands in the book.
spec fn Book.listed_for(self, key: Text) -> (Text, Recipe)? {
  named = try @recipes.get((try @beginnings.get(key)).position)
  (named.name, named.recipe)
}

// For a batch that the log doesn't name, all that matters is what each beginning is listed for.
pub proof fn order_is_ignored(a: Book, b: Book, batch: Batch) {
  require batch.naming is none
  require every key: Text { a.listed_for(key) == b.listed_for(key) }

  claim (a.choose(batch) is none) == (b.choose(batch) is none)
  claim if a.choose(batch) is some(in_a) and b.choose(batch) is some(in_b) {
    a.recipes[in_a.position].name == b.recipes[in_b.position].name
      and a.recipes[in_a.position].recipe == b.recipes[in_b.position].recipe
  }
}

// The same goes for a name in the log.
pub proof fn order_is_ignored_by_name(a: Book, b: Book, name: Str) {
  require every named in a.recipes {
    any other in b.recipes { other.name == named.name and other.recipe == named.recipe }
  }

  claim if a.position_of(name) is some(in_a) {
    b.position_of(name) is some(in_b)
      and a.recipes[in_a].name == b.recipes[in_b].name
      and a.recipes[in_a].recipe == b.recipes[in_b].recipe
  }
}
