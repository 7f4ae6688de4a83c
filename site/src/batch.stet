// A numbered batch of dolls, with their names and colors.
import ./catalog { Order, catalog }
import ./doll { Doll }
import ./foundry { cast_molds }
import ./packing { Dolls }

const names: List<Text> = [
  "Agata", "Bruna", "Cleo", "Dunya", "Edda", "Flora", "Greta", "Hana", "Ines", "Juno", "Katya",
  "Lida", "Mila", "Nadia", "Olga", "Petra", "Queenie", "Rosa", "Sonya", "Tilda", "Ulla", "Vera",
  "Wanda", "Yana", "Zoya",
]

const paint_count = 12

pub const last_batch = 9999
pub type BatchNumber = Int where 1 <= it <= last_batch, "Choose a batch from 1 to 9999."

pub data Batch { number: BatchNumber, title: Text, motto: Text, dolls: Dolls }

pub fn Batch.new(number: BatchNumber) -> Batch {
  // A doll only goes in one with a lower number, so this lets her be tried in every larger one.
  claim every later, doll in result.dolls.value {
    every earlier in 0..later { result.dolls.value[earlier].area() >= doll.area() }
  }

  order = if number <= catalog.size { catalog[number - 1] } else { fresh_order(number) }
  dolls = order.molds.map(Doll.new).sorted_by(doll => -doll.area())
  Batch { number, title: order.title, motto: order.motto, dolls: Frozen.of(dolls) }
}

fn fresh_order(number: BatchNumber) -> Order {
  Order {
    title: "Fresh from the molds",
    motto: "The paint is hardly dry, and nobody has sorted them.",
    molds: cast_molds(number, 4 - number % 2, 3),
  }
}

pub fn Batch.size(self) -> Int { @dolls.value.size }

pub fn Batch.doll(self, doll: Int) -> read Doll { @dolls.value[doll] }

// Each batch starts further along the names and the paints, so that it has a cast of its own.
pub fn Batch.name(self, doll: Int) -> Text { names[((@number - 1) * 7 + doll) % names.size] }

// Which of the style sheet's paints she wears.
pub fn Batch.paint(self, doll: Int) -> Int { ((@number - 1) * 5 + doll) % paint_count }
