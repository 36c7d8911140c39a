// Gives each batch its recipe, whether the recipe file is a single recipe or a book.
import ./batches { Batch }
import ./book_file
import ./books { Book, Choice, NamedRecipe }
import ./input { InputError }
import ./recipe_file
import ./recipes { Recipe }

pub type RecipeFile = single(Recipe) | book(Book)

// A single recipe covers every batch, so only a book has a choice.
pub data Assignment { batch: read Batch, choice: Choice? }

pub fn RecipeFile.parse(text: Str) -> RecipeFile {
  if book_file.parse(text) is some(book) { :book(book) } else { :single(recipe_file.parse(text)) }
}

pub fn RecipeFile.as_book(self) -> read Book? {
  if self is :book(book) { book } else { none }
}

// A single recipe has no name.
pub fn RecipeFile.named_recipes(self) -> [NamedRecipe] {
  if self is :book(book) { book.recipes } else { [] }
}

// This has to wait for the whole log, whose last row may name a recipe.
pub fn RecipeFile.assign(self, batches: [Batch]) -> List<Assignment> {
  claim if succeeds {
    result.size == batches.size
      and every i, assignment in result { assignment.batch == batches[i] and @settles(assignment) }
  } else {
    self is :book(book) and any batch in batches { book.leaves_open(batch) }
  }

  var assignments = List<Assignment>()
  assignments.reserve(batches.size)
  for batch in batches {
    choice: Choice? = match self {
      :single(_) => none
      :book(book) => book.choose(batch) else fail no_recipe(batch)
    }

    assignments.push(Assignment { batch, choice })
  }

  assignments
}

fn no_recipe(batch: Batch) -> InputError {
  advice = "name one in a recipe column, or list how its name begins on a batches line"
  InputError {
    line: batch.readings[0].line,
    message: "the batch \"{batch.name}\" has no recipe: {advice}",
  }
}

pub fn RecipeFile.recipe_for(self, assignment: Assignment) -> Recipe {
  match self {
    :single(recipe) => recipe
    :book(book) => {
      choice = assignment.choice else panic("a book makes a choice for each batch")
      book.recipes[choice.position].recipe
    }
  }
}

spec fn RecipeFile.settles(self, assignment: Assignment) -> Bool {
  :book(book) = self else return assignment.choice is none
  assignment.choice is some(choice) and book.settles(assignment.batch, choice)
}

// The single recipe, or the one that was chosen from the book. Claims use this and not recipe_for.
pub spec fn RecipeFile.own_recipe(self, assignment: Assignment) -> Recipe? {
  match self {
    :single(recipe) => recipe
    :book(book) => book.recipes.get((try assignment.choice).position)?.recipe
  }
}
