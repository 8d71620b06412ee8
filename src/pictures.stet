// Draws what a statement says, so that a mix-up can be seen.
import extra/tui { Style }
import ./page { Block, faint, run }
import ./statement { Phrase, Statement }
import ./words { Color, Noun }

// Every sprite is three rows of seven columns.
table sprite(noun: Noun) -> [Str; 3] {
  :baker   => [` (===) `, ` (o.o) `, ` /|:|\ `]
  :king    => [` \WWW/ `, ` (o_o) `, ` /)#(\ `]
  :pirate  => [`/_x_x_\`, ` (#.o) `, ` /|=|? `]
  :poet    => [` ,~~~./`, ` (-.-) `, ` /| |[]`]
  :spy     => [` _[_]_ `, ` (0-0) `, ` /\V/\ `]
  :witch   => [`__/^\__`, ` (o,o) `, `-/___\E`]
  :cat     => [` /\_/\ `, `( o.o )`, ` (")(")`]
  :goat    => [`))_    `, `<o )--,`, ` " ||||`]
  :goose   => [`<o)    `, ` ( \__/`, `  \_,_)`]
  :snail   => [`oo  __ `, `\| (@ )`, ` \_____`]
  :clock   => [` o---o `, `(  L  )`, ` /---\ `]
  :drum    => [` _\_/_ `, `|\/\/\|`, `|_____|`]
  :hat     => [`  ___  `, ` |   | `, `_|===|_`]
  :teapot  => [`  _o_  `, `\(   )D`, ` (___) `]
  :cloud   => [`  .-.  `, `.(   ).`, `(_____)`]
  :dragon  => [`  ^^ /|`, `~<oo)/|`, `  (___>`]
  :moon    => [` .---. `, `( o  .)`, ` '-.-' `]
  :volcano => [` *(:)* `, `  /V\  `, ` /___\ `]
  :whale   => [` ':'   `, `/o  \_Y`, `\____/ `]
  :bicycle => [` _   ,-`, ` /\_/\ `, `(o) (o)`]
  :cheese  => [`  __--.`, `|o  O |`, `|__o__|`]
  :curry   => [` ( ( ( `, `.~~~~~.`, ` \___/ `]
  :pancake => [`  _n_  `, ` (___) `, `\_____/`]
  :pillow  => [`\_____/`, `) zzz (`, `/-----\`]
  :snowman => [`  (">  `, `>( : )<`, `(  :  )`]
  :sofa    => [` .---. `, `n|_|_|n`, `'-----'`]
  :stove   => [` ___||_`, `|[^^^]|`, ` /---\ `]
  :toddler => [`   ?   `, ` \(O)/ `, `  d-b  `]
  :tuba    => [`\~~~~~/`, ` \ /m-o`, ` (___) `]
  :mystery => [` _____ `, `|\ ? /|`, `|/___\|`]
}

table ink(color: Color?) -> tui.Color {
  none         => :usual
  some(:blue)  => :numbered(33)
  some(:gold)  => :numbered(178)
  some(:green) => :numbered(34)
  some(:red)   => :numbered(196)
}

fn caption(text: Str) -> Block { Block { rows: [[], [run(text, faint)], []] } }

// A plural with no number is drawn as two and an ellipsis.
fn phrase_blocks(phrase: Phrase) -> List<Block> {
  style = Style { color: ink(phrase.color) }
  figure = Block { rows: sprite(phrase.noun).map(row => [run(row, style)]) }
  match phrase.amount {
    :one => [figure]
    :exactly(:two) => [figure, figure]
    :exactly(:three) => [figure, figure, figure]
    :several => [figure, figure, caption("…")]
  }
}

pub fn scene(said: Statement) -> List<Block> {
  present = "{if said.is_denied { "not " } else { "" }}{said.verb.name}"
  action = "─{if said.is_past { said.past_verb() } else { present }}→"
  var blocks = phrase_blocks(said.who) + [caption(action)] + phrase_blocks(said.goods)
  if said.more_goods is some(more) { blocks.append([caption("+")] + phrase_blocks(more)) }
  blocks
}

// The hall's reaction to a row that isn't a sentence.
pub fn bafflement() -> List<Block> {
  [`(o_O)`, `(-_-)`, `(O_o)`].map(face => Block {
    rows: [[run("   ?")], [run(" {face} ")], [run(` /| |\ `)]],
  })
}

test "every sprite is seven columns wide, and is its own" {
  noun = each(Noun.all)
  expect sprite(noun).all(row => row.size == 7)
  expect Noun.all.count(other => sprite(other) == sprite(noun)) == 1
}

test "a scene has as many figures as were declared" {
  moons = Phrase { noun: :moon, amount: :exactly(:three) }
  blocks = scene(Statement { who: Phrase { noun: :baker }, verb: :bring, goods: moons })
  expect blocks.map(block => block.rows[1][0].text).join("")
    == " (o.o) ─bring→( o  .)( o  .)( o  .)"
}

test "a scene shows who does what to which goods, each in its own color" (said: Statement) {
  figures = scene(said).filter(block => not block.rows[0].is_empty())
  expect figures.map(block => (block.rows.map(row => row[0].text), block.rows[0][0].style.color))
    == ([said.who] + said.all_goods()).flat_map(
      phrase => List.filled(
        match phrase.amount {
          :one => 1
          :exactly(:three) => 3
          :exactly(:two) | :several => 2
        },
        (sprite(phrase.noun).map(row => "{row}"), ink(phrase.color)),
      )
    )

  captions =
    scene(said).filter(block => block.rows[0].is_empty()).map(block => block.rows[1][0].text)
  expect captions.has("─not {said.verb.name}→") == (said.is_denied and not said.is_past)
  expect captions.has("─{said.verb.name}→") == (not said.is_denied and not said.is_past)
  expect captions.has("─did not {said.verb.name}→") == (said.is_denied and said.is_past)
  expect captions.has("─{said.verb.past}→") == (not said.is_denied and said.is_past)
  expect captions.count(text => text == "…")
    == ([said.who] + said.all_goods()).count(phrase => phrase.amount is :several)
}
