// The few strokes that the whole picture is drawn with. A tone runs from 0, for ink, to 1, for
// paper.
import browser
import math { tau }

pub type Pen = CanvasRenderingContext2D

pub const black = 0.02
pub const white = 0.98

pub fn gray(tone: F64, opacity: F64 = 1.0) -> Text {
  level = (12.0 + 232.0 * tone).to_int_clamped(0, 255)
  "rgb({level} {level} {level} / {opacity.to_fixed(3)})"
}

// A number from 0 to 1 that looks random, but is always the same for one seed.
pub fn wobble(seed: Int) -> F64 {
  noise = (F64(seed) * 12.9898 + 4.1).sin() * 43758.5453
  noise - noise.floor()
}

// Outlines are written as SVG paths.
pub fn fill(pen: Pen, outline: Str, tone: F64, opacity: F64 = 1.0) {
  pen.fill_style = gray(tone, opacity: opacity)
  pen.fill(Path2D(outline))
}

pub fn line(pen: Pen, path: Str, width: F64, tone: F64 = black, opacity: F64 = 1.0) {
  pen.stroke_style = gray(tone, opacity: opacity)
  pen.line_width = width
  pen.line_cap = :round
  pen.line_join = :round
  pen.stroke(Path2D(path))
}

// Fills an outline, and inks its edge.
pub fn shape(pen: Pen, outline: Str, tone: F64) {
  fill(pen, outline, tone)
  line(pen, outline, 2.5)
}

pub fn box(x: F64, y: F64, width: F64, height: F64) -> Text {
  "M{x} {y}h{width}v{height}h{-width}z"
}

pub fn oval(x: F64, y: F64, across: F64, down: F64) -> Text {
  half = "a{across} {down} 0 1 0"
  "M{x - across} {y}{half} {2.0 * across} 0{half} {-2.0 * across} 0z"
}

pub fn dot(pen: Pen, x: F64, y: F64, radius: F64, tone: F64, opacity: F64 = 1.0) {
  pen.fill_style = gray(tone, opacity: opacity)
  pen.begin_path()
  pen.arc(x, y, radius, 0, tau)
  pen.fill()
}

// A dot that fades away toward its edge.
pub fn smudge(pen: Pen, x: F64, y: F64, radius: F64, tone: F64, opacity: F64) {
  fade = pen.create_radial_gradient(x, y, 0, x, y, radius)
  fade.add_color_stop(0, gray(tone, opacity: opacity))
  fade.add_color_stop(1, gray(tone, opacity: 0.0))
  pen.fill_style = fade
  pen.fill_rect(x - radius, y - radius, 2.0 * radius, 2.0 * radius)
}

pub fn write(pen: Pen, words: Str, x: F64, y: F64, size: F64, tone: F64) {
  set_type(pen, size)
  pen.fill_style = gray(tone)
  pen.fill_text(words, x, y)
}

// White words with a black edge, which can be read over anything.
pub fn caption(pen: Pen, words: Str, x: F64, y: F64, size: F64) {
  set_type(pen, size)
  pen.stroke_style = gray(black)
  pen.line_width = 5
  pen.stroke_text(words, x, y)
  write(pen, words, x, y, size, white)
}

pub fn width_of(pen: Pen, words: Str, size: F64) -> F64 {
  set_type(pen, size)
  pen.measure_text(words).width
}

fn set_type(pen: Pen, size: F64) {
  pen.font = "italic 600 {size.round()}px Georgia, 'Liberation Serif', serif"
  pen.text_align = :center
}

// Draws something round its own origin.
pub fn placed(pen: Pen, x: F64, y: F64, angle: F64, draw: fn()) {
  pen.save()
  pen.translate(x, y)
  pen.rotate(angle)
  draw()
  pen.restore()
}

// A canvas that isn't on the page, for what's drawn once and shown often.
pub fn new_sheet(width: Int, height: Int, sharpness: Int, draw: later nonblocking fn(Pen)) -> Pen {
  canvas = document.create_element("canvas")
  canvas.width = width * sharpness
  canvas.height = height * sharpness
  pen_for(canvas, F64(sharpness), draw) else panic("a new canvas always has a 2D context")
}

pub fn pen_for(canvas: HTMLCanvasElement, scale: F64, draw: later nonblocking fn(Pen)) -> Pen? {
  pen = try canvas.get_context("2d")
  keep_drawn(canvas, pen, scale, draw)
  pen
}

// Draws a small picture that no frame redraws, and that may first be drawn in the middle of a
// reset. Chromium can then drop part of it from the GPU, and sends no event. So it's kept off the
// GPU, which is what `will_read_frequently` asks for.
pub fn draw_still(canvas: HTMLCanvasElement, scale: F64, draw: later nonblocking fn(Pen)) {
  pen = canvas.get_context("2d", will_read_frequently: true) else return
  keep_drawn(canvas, pen, scale, draw)
}

// When the browser resets its graphics, it wipes a canvas and forgets its pen's scale. So the scale
// is set, and `draw` is run, both now and after every reset.
fn keep_drawn(canvas: HTMLCanvasElement, pen: Pen, scale: F64, draw: later nonblocking fn(Pen)) {
  start_afresh(pen, scale, draw)
  canvas.on_contextrestored(_ => start_afresh(pen, scale, draw))
}

fn start_afresh(pen: Pen, scale: F64, draw: later nonblocking fn(Pen)) {
  pen.set_transform(scale, 0, 0, scale, 0, 0)
  draw(pen)
}
