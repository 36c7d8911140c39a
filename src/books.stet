// A book of recipes, and which of them a batch gets.
import ./batches { Batch }
import ./input { InputError }
import ./names { name_key }
import ./recipes { Recipe }

// Names and beginnings are spelled as in the book, and each line is a line of the book.
pub data NamedRecipe { name: Text, line: Size, recipe: Recipe }
pub data Beginning { text: Text, line: Size, position: Size }

// A position is a recipe's place in the book, and the Maps' keys are those of name_key.
pub type Book {
  pub readonly recipes: List<NamedRecipe> = [],
  positions: Map<Text, Size> = Map(),
  pub readonly beginnings: Map<Text, Beginning> = Map(),
  longest_beginning: Size = 0,
}

pub type Reason = named_on(Size) | begins_with(Text)
pub data Choice { position: Size, reason: Reason }
pub data Assignment { batch: Batch, choice: Choice }

pub fn Book.new() -> Book { Book {} }

// Adds a recipe, with the beginnings that are listed for it on `batches_line`.
pub fn Book.add(edit self, take named: NamedRecipe, beginnings: [Str], batches_line: Size) {
  key = name_key(named.name)
  if key.is_empty() {
    fail InputError { line: named.line, message: "this recipe has no name" }
  }

  if @positions.get(key) is some(earlier) {
    fail InputError {
      line: named.line,
      message: "\"{named.name}\" is already the name of the recipe on line {@recipes[earlier].line}",
    }
  }

  position = @recipes.size
  @recipes.push(named)
  @positions[key] = position
  for text in beginnings {
    @add_beginning(Beginning { text, line: batches_line, position })
  }
}

fn Book.add_beginning(edit self, take beginning: Beginning) {
  key = name_key(beginning.text)
  line = beginning.line
  if key.is_empty() {
    fail InputError {
      line,
      message: "a beginning is empty: list them as in \"batches dark-, 70%\"",
    }
  }

  if @beginnings.get(key) is some(earlier) {
    fail InputError {
      line,
      message: "\"{beginning.text}\" was already listed on line {earlier.line}",
    }
  }

  @longest_beginning = max(@longest_beginning, key.size)
  @beginnings[key] = beginning
}

pub fn Book.position_of(self, name: Str) -> Size? { @positions.get(name_key(name)) }

// Returns none if neither the log nor the book settles it.
pub fn Book.choose(self, batch: Batch) -> Choice? {
  if batch.naming is some(naming) {
    return Choice { position: naming.position, reason: :named_on(naming.line) }
  }

  // Looking up each beginning of the name takes no longer in a large book than in a small one.
  key = name_key(batch.name)
  for size in reverse 0..min(key.size, @longest_beginning) + 1 {
    if key.slice(0, size) is some(start) and @beginnings.get(start) is some(beginning) {
      return Choice { position: beginning.position, reason: :begins_with(beginning.text) }
    }
  }

  none
}

// Gives each batch its recipe. This has to wait for the whole log, whose last row may name one.
pub fn Book.assign(self, take batches: List<Batch>) -> List<Assignment> {
  var assignments = List<Assignment>()
  for batch in take batches {
    choice = @choose(batch) else fail no_recipe(batch)
    assignments.push(Assignment { batch, choice })
  }

  assignments
}

fn no_recipe(batch: Batch) -> InputError {
  advice = "name one in a recipe column, or list how its name begins on a batches line"
  InputError {
    line: batch.readings[0].line,
    message: "the batch \"{batch.name}\" has no recipe: {advice}",
  }
}
