// How each kind of line on a pattern looks, and what the keys say that it means.
import markup

// `id` names its group in the SVG. A line with no width has the page's, and one with no dashes is
// solid. The meaning is Html, so that the footer writes its apostrophe as it is.
pub table LineKind | id: Str     | color: Str | width: Str? | dashes: Str? | meaning: Html {
  cut              | "cut"       | "black"    | "0.5"       | none         | "cut"
  bend_up          | "bend-up"   | "#1558c0"  | none        | "6 2"        | "bend up, toward you"
  bend_down        | "bend-down" | "#c02a1a"  | none        | "4 1 1 1"    | "bend down"
  mark             | "marks"     | "#18803a"  | none        | none         | "mark, don't bend"
}
