// What each key does.
import extra/tui { Key, Mods }
import ./app { Command }

pub table command_for(key: Key, mods: Mods) -> Command? {
  :left                    | :plain => :move(:left, :stride)
  :right                   | :plain => :move(:right, :stride)
  :up                      | :plain => :move(:up, :stride)
  :down                    | :plain => :move(:down, :stride)
  :char('h')               | :plain => :move(:left, :step)
  :char('l')               | :plain => :move(:right, :step)
  :char('k')               | :plain => :move(:up, :step)
  :char('j')               | :plain => :move(:down, :step)
  :left                    | :shift => :pan(:left)
  :right                   | :shift => :pan(:right)
  :up                      | :shift => :pan(:up)
  :down                    | :shift => :pan(:down)
  :char('H')               | :plain => :pan(:left)
  :char('L')               | :plain => :pan(:right)
  :char('K') or :page_up   | :plain => :pan(:up)
  :char('J') or :page_down | :plain => :pan(:down)
  :char('+') or :char('=') | :plain => :zoom_in
  :char('-')               | :plain => :zoom_out
  :char(']')               | :plain => :adjust(:harder)
  :char('[')               | :plain => :adjust(:softer)
  :char('.')               | :plain => :adjust(:brighter)
  :char(',')               | :plain => :adjust(:darker)
  :char('c')               | :plain => :fit_contrast
  :char('0')               | :plain => :show_all
  :char('a')               | :plain => :move_point(:left, :stride)
  :char('d')               | :plain => :move_point(:right, :stride)
  :char('w')               | :plain => :move_point(:up, :stride)
  :char('s')               | :plain => :move_point(:down, :stride)
  :char('A')               | :plain => :move_point(:left, :step)
  :char('D')               | :plain => :move_point(:right, :step)
  :char('W')               | :plain => :move_point(:up, :step)
  :char('S')               | :plain => :move_point(:down, :step)
  :enter                   | :plain => :go_to_track
  :char('<')               | :plain => :move_axis(-0.5)
  :char('>')               | :plain => :move_axis(0.5)
  :char('{')               | :plain => :move_axis(-5.0)
  :char('}')               | :plain => :move_axis(5.0)
  :char('f')               | :plain => :find_axis
  :char('F')               | :plain => :center_axis
  :char('t')               | :plain => :toggle_highlights
  :char('m')               | :plain => :toggle_mended
  :char('?')               | :plain => :toggle_help
  :char('n')               | :plain => :jump_to_suspect(:next)
  :char('N')               | :plain => :jump_to_suspect(:previous)
  :char('v')               | :plain => :jump_to_bad_view(:next)
  :char('V')               | :plain => :jump_to_bad_view(:previous)
  _                        | _      => none
}

// The keys, and what they do.
pub const help: List<(Text, Text)> = [
  ("arrows", "move the cursor in the sinogram"),
  ("h j k l", "move it by one reading"),
  ("Shift-arrows", "pan, as do H J K L"),
  ("+ -", "zoom in, zoom out"),
  ("] [", "more contrast, less contrast"),
  (". ,", "brighter, darker"),
  ("c", "fit the contrast to what's shown"),
  ("0", "show the whole scan again"),
  ("w a s d", "move the point in the slice"),
  ("W A S D", "move it finely"),
  ("Enter", "put the cursor on the point's track"),
  ("t", "hide or show the track and the ray"),
  ("< >", "move the axis by half a detector"),
  ("\{ }", "move it by five"),
  ("f F", "find the axis, put it at the middle"),
  ("n N", "next, previous suspect detector"),
  ("v V", "next, previous bad view"),
  ("m", "mend the slice by omitting the faults"),
  ("r", "write the report to the --report file"),
  ("q", "quit"),
]
