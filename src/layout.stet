// Places a panel's parts on the page.
//
// The base is in the middle, with a wing of prefixes to its left and one of suffixes to its right.
// Each chain of affixes has a row, and an affix that several rows share is one tall tile. Every
// link is horizontal, so no two cross. The finished words are on the far right.
import unicode
import ./blocks { Block }
import ./changes { Side }
import ./editions { AnswerKey, Edition }
import ./marks { Mark }
import ./panels { Panel }
import ./paper { Paper }
import ./svg { Anchor, Drawing, Fill, Rect, Shape, Span }
import ./words { Chain, Word }

const margin = 48
const title_y = 62  // the middle of the title, which leaves about a margin above its capitals
const instruction_y = 112
const headings_y = 168
const header_height = 216
const meaning_height = 44  // a meaning moves the instruction, and all below it, this far down
const row_height = 88
const word_height = 56
const word_gap = 44  // between the stops and the finished words
const block_gap = 44
const tile_gap = 16  // between one tile and the next below it
const tile_padding = 22
const min_tile_width = 92
const link_length = 48     // at a plain join, and from the outermost tile to a start or a stop
const mark_clearance = 20  // the link that shows on each side of a mark

// An affix that's shared by the rows from `first_row` up to `end_row`. `depth` counts outward from
// the base, and the mark is on the join that faces the base.
data Tile { letters: Text, mark: Mark?, depth: Int, first_row: Int, end_row: Int }

fn nest(side: Side, base: Str, chains: [Chain]) -> List<Tile> {
  var tiles = List<Tile>()
  for depth in 0..deepest(chains) {
    var first_row = 0
    for rows in chains.chunks_by(chain => copy chain.first_items(depth + 1)) {
      end_row = first_row + rows.size
      if rows[0].get(depth) is some(affix) {
        inner: Str = if depth == 0 { base } else { rows[0][depth - 1].letters }
        mark = match side {
          :prefix => marks.mark_for(affix.change, affix.letters, inner)
          :suffix => marks.mark_for(affix.change, inner, affix.letters)
        }

        tiles.push(Tile { letters: affix.letters, mark, depth, first_row, end_row })
      }

      first_row = end_row
    }
  }

  tiles
}

fn deepest(chains: [Chain]) -> Int { chains.map(chain => chain.size).max() else 0 }

// The distances from the base at which the tiles of one depth begin and end.
data Column { near: Int, far: Int }

// All the blocks of a panel share their columns, so that their bases line up.
fn measure_columns(side: Side, base: Str, chains: [Chain]) -> List<Column> {
  var columns = List<Column>(), far = 0
  for tiles in nest(side, base, chains).chunks_by(tile => tile.depth) {
    var gap = link_length, width = 0
    for tile in tiles {
      if tile.mark is some(mark) { gap = max(gap, mark.width() + 2 * mark_clearance) }
      if not tile.letters.is_empty() { width = max(width, tile_width(tile.letters)) }
    }

    columns.push(Column { near: far + gap, far: far + gap + width })
    far += gap + width
  }

  columns
}

fn tile_width(letters: Str) -> Int {
  max(min_tile_width, svg.text_width([Span { text: letters }], :part) + 2 * tile_padding)
}

// The distance from the base to the starts or the stops.
fn reach(columns: [Column]) -> Int { (columns.last()?.far else 0) + link_length }

// One side of a panel. `edge` is the x of the base's edge on that side.
data Wing { side: Side, edge: Int, columns: List<Column> }

fn Wing.x(self, distance: Int) -> Int {
  match @side {
    :prefix => @edge - distance
    :suffix => @edge + distance
  }
}

// The distance to the far edge of this many columns.
fn Wing.past(self, count: Int) -> Int {
  if count == 0 { 0 } else { @columns[count - 1].far }
}

fn Wing.link(self, near: Int, far: Int, y: Int) -> Shape {
  :link(min(@x(near), @x(far)), max(@x(near), @x(far)), y)
}

// The strip of the page that a block takes, divided evenly into rows.
data Band { top: Int, height: Int, rows: Int }

fn Band.row_top(self, row: Int) -> Int { @top + @height * row / @rows }

fn Band.middle(self, first_row: Int, end_row: Int) -> Int {
  (@row_top(first_row) + @row_top(end_row)) / 2
}

fn Band.tile(
  self,
  fill: Fill,
  letters: Str,
  x: Int,
  width: Int,
  first_row: Int,
  end_row: Int,
) -> List<Shape> {
  top = @row_top(first_row)
  [
    :box(
      Rect { x, y: top + tile_gap / 2, width, height: @row_top(end_row) - top - tile_gap },
      fill,
    ),
    :writing(x + width / 2, @middle(first_row, end_row), :middle, :part, [Span { text: letters }]),
  ]
}

fn Wing.headings(self, y: Int, edition: any Edition) -> List<Shape> {
  @columns
    .filter(column => column.far > column.near)
    .flat_map(
      column => heading(@side.name, @x((column.near + column.far) / 2), y, :middle, edition)
    )
}

fn heading(text: Str, x: Int, y: Int, anchor: Anchor, edition: any Edition) -> List<Shape> {
  if not edition.shows_heading(text) { return [] }
  [:writing(x, y, anchor, :note, note(text))]
}

fn Wing.shapes(self, base: Str, chains: [Chain], whole: Band, edition: any Edition) -> List<Shape> {
  band = Band { ..whole, rows: chains.size }
  var shapes = List<Shape>()

  // A path only ends at a start or a stop, so a word that's the beginning of a longer one has its
  // own. The empty suffix of "mice = mouse" has no tile, and its mark sits on this link.
  for row, chain in chains {
    y = band.middle(row, row + 1)
    tile_count = chain.count(affix => not affix.letters.is_empty())
    end = reach(@columns)
    shapes.push(@link(@past(tile_count), end, y))
    shapes.push(match @side {
      :prefix => :start(@x(end), y)
      :suffix => :stop(@x(end), y)
    })
  }

  for tile in nest(@side, base, chains) {
    Column { near, far } = @columns[tile.depth]
    inner = @past(tile.depth)
    y = band.middle(tile.first_row, tile.end_row)
    if not tile.letters.is_empty() {
      fill: Fill = match @side {
        :prefix => :prefix
        :suffix => :suffix
      }

      left = min(@x(near), @x(far))
      shapes.push(@link(inner, near, y))
      shapes.append(band.tile(fill, tile.letters, left, far - near, tile.first_row, tile.end_row))
    }

    if tile.mark is some(mark) {
      shapes.append(mark.shapes(@x((inner + near) / 2), y, edition.shows_label(mark)))
    }
  }

  shapes
}

// Where things go across a panel. `width` is what they need, with the margins but not the title.
data Plan { left: Wing, right: Wing, words_x: Int, width: Int }

fn Plan.base_width(self) -> Int { @right.edge - @left.edge }

fn plan(base: Str, list: [Word], meaning: Text?) -> Plan {
  prefix_columns = measure_columns(:prefix, base, list.map(word => word.prefixes))
  suffix_columns = measure_columns(:suffix, base, list.map(word => word.suffixes))

  // The starts' triangles just touch the margin.
  starts_x = margin + svg.start_radius
  left = Wing { side: :prefix, edge: starts_x + reach(prefix_columns), columns: prefix_columns }
  right = Wing { side: :suffix, edge: left.edge + tile_width(base), columns: suffix_columns }
  words_x = right.x(reach(right.columns)) + word_gap

  var width = 2 * margin + svg.text_width(note(AnswerKey {}.instruction()), :note)
  width = max(width, words_x + svg.text_width(note("word"), :note) + margin)
  for word in list {
    width = max(width, words_x + svg.text_width(editions.finished(word), :word) + margin)
  }

  // An accent that was typed separately takes no room of its own.
  if meaning is some(text) {
    width = max(width, 2 * margin + svg.text_width([Span { text: unicode.nfc(text) }], :meaning))
  }

  Plan { left, right, words_x, width }
}

fn room_for(meaning: Text?) -> Int {
  if meaning is none { 0 } else { meaning_height }
}

fn block_height(block: Block) -> Int {
  max(block.row_count() * row_height, block.word_count() * word_height)
}

// Where things go down a panel. Each block has a band of one row, and `height` is the whole
// panel's.
data Stack { bands: List<Band>, height: Int }

fn stack(all_blocks: [Block], meaning: Text?) -> Stack {
  var bands = List<Band>(), top = header_height + room_for(meaning)
  for block in all_blocks {
    height = block_height(block)
    bands.push(Band { top, height, rows: 1 })
    top += height + block_gap
  }

  Stack { bands, height: top }
}

// Whether a panel of these words, which share a base, would fit inside the paper's margins.
//
// Its title isn't known until the family has been split, and doesn't matter. A panel of several
// words has its base's letters twice, and an affix or a mark, so it only has a title that's wider
// than that if it's narrower than any paper, or if its family has millions of panels.
pub fn suits(sheet: Paper, list: [Word], meaning: Text?) -> Bool {
  stack(blocks.arrange(list), meaning).height <= sheet.inner_height() / paper.pixel
    and plan(list[0].base, list, meaning).width <= sheet.inner_width() / paper.pixel
}

pub fn draw(panel: Panel, min_width: Int = 0) -> Drawing { draw_as(AnswerKey {}, panel, min_width) }

// Sizes and places are the answer key's in any edition. So for a practice page, `min_width` has to
// leave room for the longer instruction, and for a meaning with blanks.
pub fn draw_as(edition: any Edition, panel: Panel, min_width: Int) -> Drawing {
  across = plan(panel.base, panel.words, panel.meaning)
  Stack { bands, height } = stack(panel.blocks, panel.meaning)
  title = title_of(panel)
  width = max(min_width, max(across.width, 2 * margin + svg.text_width(title, :title)))

  var shapes = header(title, panel.meaning, edition)
  shapes.append(across.headings(headings_y + room_for(panel.meaning), edition))

  var word_at = Map<(Chain, Chain), Int>()
  for at, word in panel.words { word_at[(word.prefixes, word.suffixes)] = at }
  for at, block in panel.blocks {
    band = bands[at]
    shapes.push(:divider(margin, width - margin, band.top - block_gap / 2))
    shapes.append(across.paths(panel.base, block, band, edition))
    for (path, y) in word_lines(block, band) {
      shapes.push(edition.answer(panel.words[word_at[path]], across.words_x, width - margin, y))
    }
  }

  Drawing { description: edition.description(panel), width, height, shapes }
}

// The title, any meaning and the instruction.
fn header(title: List<Span>, meaning: Text?, edition: any Edition) -> List<Shape> {
  var shapes: List<Shape> = [:writing(margin, title_y, :start, :title, title)]
  if meaning is some(typed) {
    text = edition.meaning(typed)
    shapes.push(:writing(margin, instruction_y, :start, :meaning, [Span { text }]))
  }

  instruction = note(edition.instruction())
  shapes.push(:writing(margin, instruction_y + room_for(meaning), :start, :note, instruction))
  shapes
}

fn Plan.headings(self, y: Int, edition: any Edition) -> List<Shape> {
  var shapes = heading("base", @left.edge + @base_width() / 2, y, :middle, edition)
  shapes.append(heading("word", @words_x, y, :start, edition))
  shapes.append(@left.headings(y, edition))
  shapes.append(@right.headings(y, edition))
  shapes
}

// All that lies between a block's starts and its stops.
fn Plan.paths(self, base: Str, block: Block, band: Band, edition: any Edition) -> List<Shape> {
  var shapes = @left.shapes(base, block.prefixes, band, edition)
  shapes.append(@right.shapes(base, block.suffixes, band, edition))
  shapes.append(band.tile(:base, base, @left.edge, @base_width(), 0, 1))
  shapes
}

// The prefixes and the suffixes of each of a block's words, and the y at which it's written. That's
// beside the stop at which its path ends.
fn word_lines(block: Block, band: Band) -> List<((Chain, Chain), Int)> {
  lines = Band { ..band, rows: block.word_count() }
  var found = List<((Chain, Chain), Int)>()
  for ending in block.suffixes {
    for start in block.prefixes {
      y = lines.middle(found.size, found.size + 1)
      found.push(((start, ending), y))
    }
  }

  found
}

fn title_of(panel: Panel) -> List<Span> {
  name = Span { text: panel.base, is_bold: true }
  if panel.count == 1 { return [name] }
  [name, Span { text: " ({panel.number} of {panel.count})", ink: :quiet }]
}

fn note(text: Str) -> List<Span> { [Span { text, ink: :quiet }] }
