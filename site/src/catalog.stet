// Items that many people own, each with its picture, its usual place and its rough size.
import icons { Drawing }
import unicode
import ./rules/items { Item, Liters }
import ./rules/spaces { Kind }
import ./rules/tally { Verdict }

// An item gets the picture of the first row that has one of the words in its name.
pub table Common | label: Str            | kind: Kind | liters: Liters | icon: Drawing          | words: Str {
  filters        | "Lens filters"        | :drawers   | 1              | icons.blend            | "filter"
  lenses         | "Camera lenses"       | :shelves   | 3              | icons.aperture         | "lens lenses"
  cables         | "Cables and chargers" | :drawers   | 1              | icons.cable            | "cable charger"
  bags           | "Bags"                | :closet    | 20             | icons.backpack         | "bag backpack handbag"
  camera         | "Camera"              | :shelves   | 8              | icons.camera           | "camera"
  tripod         | "Tripod"              | :utility   | 20             | icons.drafting_compass | "tripod"
  telescope      | "Telescope"           | :utility   | 120            | icons.telescope        | "telescope"
  paperbacks     | "Paperbacks"          | :shelves   | 1              | icons.book_open        | "paperback novel"
  books          | "Hardcover books"     | :shelves   | 3              | icons.library_big      | "book textbook cookbook"
  albums         | "Photo albums"        | :shelves   | 5              | icons.images           | "photo album picture"
  turntable      | "Record player"       | :shelves   | 40             | icons.turntable        | "player turntable"
  records        | "Records"             | :shelves   | 1              | icons.disc_3           | "record vinyl cd dvd"
  console        | "Game console"        | :shelves   | 12             | icons.gamepad_2        | "console controller"
  games          | "Board games"         | :shelves   | 8              | icons.dices            | "game puzzle"
  speakers       | "Speakers"            | :shelves   | 20             | icons.speaker          | "speaker stereo"
  laptop         | "Laptop"              | :drawers   | 3              | icons.laptop           | "laptop computer"
  printer        | "Printer"             | :shelves   | 45             | icons.printer          | "printer"
  lamp           | "Lamp"                | :shelves   | 45             | icons.lamp             | "lamp"
  papers         | "Files of papers"     | :shelves   | 8              | icons.folder           | "file paper letter"
  dishes         | "Plates and bowls"    | :kitchen   | 2              | icons.utensils         | "plate dishes cutlery"
  bowls          | "Serving bowls"       | :kitchen   | 8              | icons.soup             | "bowl tureen"
  mugs           | "Mugs"                | :kitchen   | 1              | icons.coffee           | "mug cup teacup coffee"
  glasses        | "Wine glasses"        | :kitchen   | 2              | icons.wine             | "wine"
  pots           | "Pots and pans"       | :kitchen   | 20             | icons.cooking_pot      | "pot pan wok cooker"
  mixer          | "Stand mixer"         | :kitchen   | 50             | icons.cake_slice       | "mixer baking"
  bread          | "Bread maker"         | :kitchen   | 45             | icons.wheat            | "bread pasta"
  coats          | "Coats"               | :closet    | 45             | icons.snowflake        | "coat jacket"
  suits          | "Suits"               | :closet    | 30             | icons.briefcase        | "suit"
  shirts         | "Shirts"              | :closet    | 8              | icons.shirt            | "shirt blouse"
  sweaters       | "Sweaters"            | :drawers   | 6              | icons.shirt            | "sweater t-shirt"
  skis           | "Skis"                | :utility   | 90             | icons.mountain_snow    | "ski snowboard"
  shoes          | "Pairs of shoes"      | :closet    | 12             | icons.footprints       | "shoe boot sneaker"
  duvets         | "Duvets"              | :closet    | 60             | icons.bed_double       | "duvet blanket pillow"
  towels         | "Towels"              | :drawers   | 6              | icons.bath             | "towel"
  suitcases      | "Suitcases"           | :utility   | 100            | icons.luggage          | "suitcase luggage"
  tent           | "Tent"                | :utility   | 60             | icons.tent             | "tent camping"
  bicycle        | "Bicycle"             | :utility   | 400            | icons.bike             | "bicycle bike"
  guitar         | "Guitar"              | :utility   | 100            | icons.guitar           | "guitar"
  tools          | "Toolbox"             | :utility   | 45             | icons.wrench           | "toolbox tool drill"
  decorations    | "Decorations"         | :utility   | 45             | icons.party_popper     | "decoration"
}

pub table kind_icon(kind: Kind) -> Drawing {
  :closet  => icons.shirt
  :shelves => icons.library_big
  :kitchen => icons.cooking_pot
  :drawers => icons.archive
  :utility => icons.warehouse
}

pub table verdict_icon(verdict: Verdict) -> Drawing {
  :keep => icons.house
  :sell => icons.tag
  :give => icons.heart_handshake
  :box  => icons.package
}

fn resembled_by(name: Str) -> Common? {
  lower = unicode.lower(name)
  typed = lower.words().list()
  Common.all.first_where(
    common => common.words.words().list().any(word => typed.has(word) or typed.has("{word}s"))
  )
}

pub fn item_icon(item: Item) -> Drawing { resembled_by(item.name)?.icon else kind_icon(item.kind) }

expect resembled_by("Dad's camera LENSES") == Common.lenses
expect resembled_by("Suitcases") == Common.suitcases
expect resembled_by("Skillet") is none
