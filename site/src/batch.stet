// A numbered batch of dolls, with their names and colors.
import ./doll { Doll }
import ./mold { Mold }
import ./packing { Dolls }

const names: List<Text> = [
  "Agata", "Bruna", "Cleo", "Dunya", "Edda", "Flora", "Greta", "Hana", "Ines", "Juno", "Katya",
  "Lida", "Mila", "Nadia", "Olga", "Petra", "Queenie", "Rosa", "Sonya", "Tilda", "Ulla", "Vera",
  "Wanda", "Yana", "Zoya",
]

const paint_count = 12

pub data Batch { number: Int, title: Text, motto: Text, dolls: Dolls }

pub fn Batch.new(number: Int) -> Batch {
  molds = [
    Mold { kind: :pear, height: 2900, width: 1900, bend: 14, lean: 10 },
    Mold { kind: :dumpling, height: 1900, width: 1750, lean: -14 },
    Mold { kind: :peanut, height: 2400, width: 1200, bend: -30 },
    Mold { kind: :bean, height: 2250, width: 800, bend: -55 },
    Mold { kind: :teardrop, height: 1650, width: 1100, lean: 35 },
  ]
  Batch { number, title: "First day", motto: "Hello", dolls: Frozen.of(molds.map(Doll.new)) }
}

pub fn Batch.size(self) -> Int { @dolls.value.size }

pub fn Batch.doll(self, doll: Int) -> read Doll { @dolls.value[doll] }

// Each batch starts further along the names and the paints, so that it has a cast of its own.
pub fn Batch.name(self, doll: Int) -> Text { names[((@number - 1) * 7 + doll) % names.size] }

// Which of the style sheet's paints she wears.
pub fn Batch.paint(self, doll: Int) -> Int { ((@number - 1) * 5 + doll) % paint_count }
