// The recipe book's entries. They only reach the list by being planned as meals.
import ./state { Ingredient }

pub type Servings = Int where 1 <= it <= 100

pub data SavedRecipe { servings: Servings, ingredients: List<Ingredient> }
