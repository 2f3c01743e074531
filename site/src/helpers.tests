// Steps and questions that the page tests share.
import test_tabs { BrowserTab, css, open_blank_tab, wait }

// Two gates and a spring, which carries a wave to the right.
pub const pair = "/?board=1.100.100.3.6_2.200.100.3.6~1.2.4.0"

// The first two have a window of the usual size.
pub type Device = desktop | touch_screen | phone

// A low frame rate keeps the tests quick, and has no bearing on what snaps.
pub fn open_page(address: Str = "/", device: Device = :desktop) -> BrowserTab {
  tab = open_blank_tab()
  if device != :desktop { tab.add_touch_screen() }
  tab.visit(address)
  tab.set_frame_rate(10)
  if device == :phone { tab.resize(390, 800) }
  tab
}

pub fn gate(number: Int) -> Text { css("#gate-{number}") }

// The numbers of the gates that are drawn on the right.
pub fn on_right(tab: BrowserTab) -> Text {
  tab.texts(css(".gate .side-right .gate-number")).join(" ")
}

pub fn translation_of(tab: BrowserTab, target: Str) -> (F64, F64) {
  transform = tab.attribute(target, "transform") else panic("there's no transform")
  numbers = transform.replace("translate(", "").replace(")", "").words().list()
  [x, y] = numbers.filter_map(it => it.to_float()) else panic("the transform has another form")
  (x, y)
}

// How far right of its clamps a gate's bead is drawn.
pub fn bead_offset(tab: BrowserTab, number: Int) -> F64 {
  translation_of(tab, css("#gate-{number} .bead")).0
}

pub fn board() -> Text { css("svg.board") }

// Presses at a point of the board, and moves by this much without letting go.
pub fn drag_from(tab: BrowserTab, x: F64, y: F64, dx: F64, dy: F64 = 0.0) {
  tab.point_at(board(), x, y)
  tab.pointer_down()
  tab.point_at(board(), x + dx, y + dy)
}

pub fn tap_at(tab: BrowserTab, x: F64, y: F64) {
  drag_from(tab, x, y, 0.0)
  tab.pointer_up()
}

pub fn readings(tab: BrowserTab) -> List<Text> { tab.texts(css(".readings span")) }

// The rows that the history's table has drawn, oldest first.
pub fn history(tab: BrowserTab) -> List<Text> {
  var rows = List<Text>()
  for cells in tab.texts(css(".snaps tr:has(b) td")).chunks(5) { rows.push(cells.join(" | ")) }
  rows.reversed()
}

// The places in the history of the rows that are drawn as a removed gate's.
pub fn marked(tab: BrowserTab) -> Text {
  tab.texts(css(".snaps tr:has(.removed) td:first-child")).reversed().join(" ")
}

pub fn order(tab: BrowserTab) -> Text {
  tab.texts(css(".snaps b")).reversed().map(cell => cell.replace(" ", "")).join(" ")
}

pub fn open_board(title: Str, device: Device = :desktop) -> BrowserTab {
  tab = open_page(device: device)
  tab.click(title)
  tab
}

pub fn slide(tab: BrowserTab, label: Str, to: Int) { tab.type(label, "{to}") }

// Draws a row from the top left, and goes back to the Push tool.
pub fn draw_row(tab: BrowserTab, count: Int) {
  tab.click("Draw")
  drag_from(tab, 100.0, 100.0, 72.0 * F64(count - 1) + 5.0)
  tab.pointer_up()
  tab.click("Push")
}

// What the page stores under "saved" when this one board has been edited.
pub fn saved_board(name: Str, code: Str) -> Text {
  `{"boards":{"` + name + `":"` + code + `"},"solved":[]}`
}

// Presses Restore the original or Clear the board, and goes ahead.
pub fn confirm_restore(tab: BrowserTab) {
  tab.click(css(".caption button"))
  tab.click(css("dialog button.danger"))
}

// Clicks each gate or presses Enter on it, and gives its wave a second to play out.
pub fn tap_each(tab: BrowserTab, numbers: [Int], by_keys: Bool = false) {
  for number in numbers {
    if by_keys { tab.press_in(gate(number), "enter") } else { tab.click(gate(number)) }
    wait(1s)
  }
}

// One way only, after a wave that got through and one that stalled.
pub fn open_two_waves(device: Device = :desktop) -> BrowserTab {
  tab = open_board("One way only", device: device)
  tap_each(tab, [1, 18])
  tab
}

pub fn look_at_snap(tab: BrowserTab, snap: Int) { slide(tab, "Timeline", snap) }

// "Now", or words such as "Snap 5 of 13".
pub fn moment(tab: BrowserTab) -> Text { tab.texts(css(".where b")).join("") }

// The snaps that the timeline marks.
pub fn stops(tab: BrowserTab) -> Text {
  (tab.attribute(css(".stops"), "d") else "").replace("M ", "").replace(" 0 v 1", "")
}

// Whether this snap's row is picked and can be seen whole, and its dot stands out in the chart.
pub fn is_in_view(tab: BrowserTab, snap: Int) -> Bool {
  if tab.texts(css(".snaps [aria-current=true]")) != ["{snap}"] { return false }
  row = tab.bounding_box(css(".snaps tr:has([aria-current=true])"))
  (box, head) = (tab.bounding_box(css(".snaps")), tab.bounding_box(css(".snaps th:first-child")))
  head.y + head.height - 1.0 <= row.y <= box.y + box.height - row.height + 1.0
    and tab.bounding_box(css(".viewed")).overlaps(tab.bounding_box(css(".plot")))
}

// The numbers of the gates at this height, from left to right.
pub fn row_at(tab: BrowserTab, y: F64) -> Text {
  numbers = tab.texts(css(".gate .gate-number"))
  placed = numbers.map(number => (translation_of(tab, css("#gate-{number}")), copy number))
  placed.filter(it => it.0.1 == y).sorted_by(it => it.0.0).map(it => copy it.1).join(" ")
}

// Selects the gate with Move, presses Number from here, and goes back to the Push tool.
pub fn number_from(tab: BrowserTab, number: Int) {
  for target in ["Move", gate(number), "Number from here", "Push"] { tab.click(target) }
}

pub fn panel_title(tab: BrowserTab) -> Text {
  [title] = tab.texts(css(".inspector h2")) else panic("the panel hasn't exactly one title")
  title
}

// What the history says when the board that shows isn't numbered as today's is.
pub fn numbering_key(tab: BrowserTab) -> Text { tab.texts(css(".numbering")).join("") }

// Takes the frame's handle to each of these pulls by the arrows, and waits for rest after each
// press.
pub fn arrow_frame_to(tab: BrowserTab, pulls: [Int]) {
  var at = 0
  for pull in pulls {
    for _ in 0..(pull - at).abs() {
      tab.press_in("Pull the frame", if pull > at { "right" } else { "left" })
      wait(150ms)
    }

    at = pull
  }
}

// Gives a short wave time to play out after each click.
pub fn click_each(tab: BrowserTab, labels: [Str]) {
  for label in labels {
    tab.click(label)
    wait(200ms)
  }
}

pub fn remove(tab: BrowserTab, number: Int) { tab.press_in(gate(number), "delete") }
