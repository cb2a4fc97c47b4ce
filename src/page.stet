// Fits a screen to the window. The widgets don't say when they cut something off, so a screen is
// described as blocks, which are measured before they're drawn.
import extra/term_ui as ui
import extra/tui { Run, Style }
import ./styles { bad, muted }

const margin = 2
const name_columns = 12

// With fewer, a field or a panel may have no room for even one wide character.
pub const fewest_columns = 20

pub data Field { name: Text, value: List<Run> }

// `spacing` is the number of blank rows around each paragraph.
pub data Panel {
  title: Text = "",
  paragraphs: List<List<Run>>,
  border: Style = Style {},
  spacing: u8 = 0,
  align: ui.Align = :left,
}

// Panels stand side by side.
pub type Block = text(Text, Style) | fields(List<Field>) | panels(List<Panel>) | reply_box

// `roomy` is drawn if it all fits. Otherwise `essential` is, and `extra` gets any rows that are
// left.
pub data Page { roomy: List<Block>, essential: List<Block>, extra: List<Block> = [] }

// `read_reply` draws the input in a reply box.
pub fn Page.show(self, read_reply: fn()) {
  ui.with_size((columns, rows) => {
    width = max(columns, fewest_columns) - 2 * margin
    needed = @essential.sum(block => block.height(width))
    if columns < fewest_columns or rows < needed { say_too_small() }

    if @roomy.sum(block => block.height(width) + 1) + 1 <= rows {
      ui.column(gap: 1, padding: (margin, 1), () => for block in @roomy { block.show(read_reply) })
    } else {
      ui.column(padding: (margin, 0), () => {
        for block in @essential { block.show(read_reply) }
        ui.column(
          height: :fixed(max(rows - needed, 0)),
          () => for block in @extra { block.show(read_reply) },
        )
      })
    }
  })
}

// This covers the title, since the top row is the only one that every window has.
pub fn say_too_small() {
  ui.overlay(:top_left, width: :fill, () => ui.text("Window too small", style: bad))
}

// A soft hyphen is given no room by wrapping, but takes a cell when it's drawn, which would push
// the end of its row out of sight.
fn printable(runs: [Run]) -> List<Run> {
  runs.map(run => Run { ..run, text: run.text.replace("\u{ad}", "") })
}

pub fn text_height(runs: [Run], width: Size) -> Int {
  max(tui.wrap(printable(runs), width).size, 1)
}

// A border takes a cell on each side, and the padding one more on the left and right.
fn Panel.height(self, width: Size) -> Int {
  2 + Int(@spacing) + @paragraphs.sum(runs => text_height(runs, width - 4) + @spacing)
}

fn Block.height(self, width: Size) -> Int {
  match self {
    :text(text, _) => text_height([Run { text }], width)
    :fields(fields) => fields.sum(field => text_height(field.value, width - name_columns))
    :panels(panels) => {
      narrowest = (width + 1) / panels.size - 1
      panels.map(panel => panel.height(narrowest)).max() else panic("there's a panel")
    }
    :reply_box => 3
  }
}

fn Block.show(self, read_reply: fn()) {
  match self {
    :text(text, style) => ui.styled_text(printable([Run { text, style }]))
    :fields(fields) => ui.column(() => for field in fields { field.show() })
    :panels(panels) => ui.row(gap: 1, () => for panel in panels { panel.show() })
    :reply_box => ui.panel("Your answer", padding: (1, 0), read_reply)
  }
}

fn Field.show(self) {
  ui.row(() => {
    ui.label(@name, style: muted, width: :fixed(name_columns))
    ui.styled_text(printable(@value), width: :fill)
  })
}

fn Panel.show(self) {
  ui.panel(
    @title,
    width: :fill,
    gap: @spacing,
    padding: (1, @spacing),
    border_style: @border,
    () => {
      for runs in @paragraphs { ui.styled_text(printable(runs), align: @align) }
    },
  )
}
