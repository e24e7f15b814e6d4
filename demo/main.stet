// Prints an SVG picture of what the package can do. Each scene is some cards, a box and options,
// and the last four have a pointer.

import cardfan { Card, Layout, Options, Placement, Point, Pointer, Rect }
import markup
import math { pi }

// The package only needs the `card`. The rest is for drawing it.
data Item { card: Card, label: Text = "", ink: Text = "#fff", paper: Text }

data Scene {
  title: Text,
  items: List<Item>,
  box: Rect,
  options: Options = Options {},
  pointer: Pointer? = none,
  tinted: Size? = none,  // A card whose exposed shape is drawn.
}

const ranks: List<Text> = ["A", "2", "3", "4", "5", "6", "7", "8", "9", "10", "J", "Q", "K"]
const suits: List<Text> = ["♠", "♥", "♣", "♦"]
const colors: List<Text> = ["#3d6fb4", "#c2553f", "#7a5aa6", "#b8862b", "#2b8a8a"]
const ghost_paper = "#8fae9d"
const back = Item { card: Card.face_down(70.0, 100.0), paper: "#7391c9" }

// The cards of a deck are numbered from 0 to 51, a suit at a time.
fn playing_card(number: Int) -> Item {
  suit = number / 13
  Item {
    card: Card.face_up(70.0, 100.0, Rect { x: 2.0, y: 3.0, width: 22.0, height: 16.0 }, suit),
    label: ranks[number % 13] + suits[suit],
    ink: if suit % 2 == 0 { "#222" } else { "#c22" },
    paper: "#fffdf6",
  }
}

fn wallet_pass(number: Int) -> Item {
  Item {
    card: Card.face_up(150.0, 95.0, Rect { y: 2.0, width: 150.0, height: 16.0 }),
    label: ["Library", "Transit", "Gym", "Coffee", "Museum"][number],
    paper: colors[number],
  }
}

fn photo(number: Int) -> Item {
  (width, height) = [(90.0, 70.0), (65.0, 90.0), (75.0, 75.0)][number % 3]
  caption = Rect { y: height - 18.0, width: 44.0, height: 16.0 }
  Item {
    card: Card.face_up(width, height, caption),
    label: "Day {number + 1}",
    paper: colors[number % 5],
  }
}

fn box(x: F64, y: F64, width: F64, height: F64) -> Rect { Rect { x, y, width, height } }

fn scenes() -> List<Scene> {
  hand = [0, 4, 9, 12, 14, 19, 23, 27, 28, 36, 41, 46, 50].map(playing_card)
  deck = List.filled_by(52, playing_card)
  [
    Scene { title: "A hand, grouped by suit", items: hand, box: box(20.0, 40.0, 570.0, 190.0) },
    Scene {
      title: "Opened around a card, with its neighbor's exposed shape in yellow",
      items: hand,
      box: box(610.0, 40.0, 570.0, 190.0),
      options: Options { selected: 5 },
      tinted: 6,
    },
    Scene { title: "A whole deck needs rows", items: deck, box: box(20.0, 270.0, 480.0, 290.0) },
    Scene {
      title: "A wallet",
      items: List.filled_by(5, wallet_pass),
      box: box(520.0, 270.0, 150.0, 290.0),
      options: Options { direction: :down, selected: 2, spread: 0.3 },
    },
    Scene {
      title: "Backs give way",
      items: List.filled(6, back) + deck[17..22].reversed(),
      box: box(690.0, 270.0, 90.0, 290.0),
      options: Options { direction: :down, align: :start, spread: 0.3, group_gap: 0.0 },
    },
    Scene {
      title: "Photos, captioned at the bottom",
      items: List.filled_by(12, photo),
      box: box(800.0, 270.0, 380.0, 290.0),
    },
    Scene {
      title: "A wide fan",
      items: deck[..13] + List.filled(8, back),
      box: box(20.0, 600.0, 480.0, 240.0),
      options: Options { curve: :arc(pi) },
    },
    Scene { title: "A few cards", items: hand[..4], box: box(520.0, 600.0, 260.0, 240.0) },
    Scene { title: "Too many", items: deck, box: box(800.0, 600.0, 380.0, 130.0) },
    Scene {
      title: "Hovering",
      items: hand,
      box: box(20.0, 880.0, 570.0, 190.0),
      pointer: Pointer { at: Point { x: 280.0, y: 960.0 } },
    },
    Scene {
      title: "Dragging the ghost",
      items: hand,
      box: box(610.0, 880.0, 570.0, 190.0),
      pointer: Pointer { at: Point { x: 930.0, y: 960.0 }, dragged: :card(2) },
    },
    Scene {
      title: "Stood upright",
      items: hand,
      box: box(20.0, 1110.0, 570.0, 190.0),
      options: Options { straighten: 1.0 },
      pointer: Pointer { at: Point { x: 520.0, y: 1220.0 } },
    },
    Scene {
      title: "Straightened halfway",
      items: hand,
      box: box(610.0, 1110.0, 570.0, 190.0),
      options: Options { straighten: 0.5 },
      pointer: Pointer { at: Point { x: 1110.0, y: 1220.0 } },
    },
  ]
}

fn draw_card(item: Item, placement: Placement) -> Html {
  frame = placement.frame
  label: Html = if item.card.region() is some(region) {
    "<text x='{region.x + 1.0}' y='{region.bottom() - 3.0}' fill='{item.ink}'>{item.label}</text>"
  } else {
    ""
  }

  // Move to the center, turn, and then draw the card as if its top left corner were at (0, 0).
  turn = "translate({frame.center.x} {frame.center.y}) rotate({frame.angle.to_degrees()})"
  """
    <g transform='{turn} translate({-frame.width / 2.0} {-frame.height / 2.0})'>
    <rect width='{frame.width}' height='{frame.height}' fill='{item.paper}' stroke='#223'/>{label}
    </g>
    """
}

fn draw_exposed(layout: Layout, index: Size) -> List<Html> {
  var shapes = List<Html>()
  for piece in layout.exposed(index) {
    points = piece.corners.map(corner => "{corner.x},{corner.y}").join(" ")
    shapes.push("<polygon points='{points}' fill='#fc0' opacity='0.5'/>")
  }

  shapes
}

// Returns what the layout says about the pointer, to go after a title.
fn answer_in(layout: Layout) -> Text {
  if layout.hovered is some(index) { return ": the pointer is on card {index}" }
  if layout.landing is some(index) { return ": it would land at {index}" }
  ""
}

fn draw_scene(scene: Scene) -> Html {
  cards = scene.items.map(item => item.card)
  (title, layout) = match cardfan.arrange(cards, scene.box, scene.options, scene.pointer) {
    :fits(layout) => (scene.title + answer_in(layout), layout)
    :too_many(count, layout) => ("{scene.title}: {count} of {cards.size} can be shown", layout)
  }

  var shapes = layout.draw_order.map(index => {
    is_ghost = scene.pointer is some(pointer) and pointer.dragged == :card(index)
    item = scene.items[index]
    draw_card(
      if is_ghost { Item { ..item, paper: ghost_paper } } else { item },
      layout.cards[index],
    )
  })

  if scene.tinted is some(index) { shapes.append(draw_exposed(layout, index)) }
  if scene.pointer is some(pointer) {
    shapes.push("<circle cx='{pointer.at.x}' cy='{pointer.at.y}' r='4' fill='#fc0' stroke='#223'/>")
  }

  area = scene.box
  """
    <text x='{area.x}' y='{area.y - 8.0}' fill='#fff' font-size='13'>{title}</text>
    <rect x='{area.x}' y='{area.y}' width='{area.width}' height='{area.height}' fill='#2f7350'/>
    {shapes}
    """
}

fn picture() -> Html {
  """
    <svg xmlns='http://www.w3.org/2000/svg' viewBox='0 0 1200 1320' font-family='sans-serif' font-size='11'>
    <rect width='1200' height='1320' fill='#1d4a34'/>
    {scenes().map(draw_scene)}
    </svg>
    """
}

fn main() { Console.print(picture().text()) }
