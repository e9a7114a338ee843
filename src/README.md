# Finding your way around src/
Start with texture.stet, at the package's top, which has every public name. For the maps, go on to
measuring.stet and method.stet. For a scan, go on to single_snake.stet.

## The two methods
**The single window** snakes across the image, trading one edge of pairs for another in a small hash
table. `scan` always uses it. `measure` uses it for a tiny or very narrow image, and for a window
that's very flat or too large for strips. Each core's window needs about 4 × (window height + 24)
bytes for each column and offset. Its table takes up to 4 MB, or 16 to 32 bytes for each pair that
the window could hold if that's more.

**Strips** slide 32 windows side by side through one table, whose slots have a count for each
window, so a pair is looked up once for all the windows that it's in. They make most maps, and need
1 to 3 MB for each core. A strip of fine grain gets the direct table, and any other the chained one.

## The files
A module's tests are beside it, in a .tests file of the same name.

| Files | What they're for |
|-|-|
| image, options, maps | What a caller passes in and gets back |
| bins, bins_histogram | Making bins |
| picture, picture_scale | Drawing a map |
| measuring | Makes the maps, in the way that method.stet chooses |
| method | Every cost estimate, and the choices of method, of turning and of the bands' size |
| turning | Measures an image on its side |
| bands | Shares the rows among the cores, and calls single_band or strip_band |
| shape, floats | Helpers that both methods use |
| single_snake, single_band | Move the single window, and write its measures |
| single_axis, single_pair_row, single_columns | Find the pairs on its edges |
| single_counts, single_table, single_keys, single_bitmap | Count those pairs. The first is what a scan's closure gets |
| strip_band, strip_meter | Walk a band's patches, and measure each one |
| strip, strip_window, strip_patch | A strip, the window as it sees it, and the pixels that it reads |
| strip_sums | The sums that need no table, and the measures that come from them |
| strip_table_choice, strip_direct_*, strip_chained_*, strip_lanes | The strips' two tables, the choice between them, and the counts in their slots |
| spec/ | The definitions that the claims are judged by. They're never built |
| proofs/, spec/proofs/ | Lemmas, and the terms that only proofs use. The prover checks these |

## Reviewing the proofs
1. Read the fresh count, in spec/fresh.stet (a window's pairs), spec/binning.stet (what bins do to
   them), spec/tally.stet (their sums) and spec/measured.stet (what the maps hold), with
   `Maps.are_fresh` in maps.stet. It shares `nearest_float` with the code, and assumes
   `float_of_is_exact`. Both are in floats.stet.
2. Read the claims in texture.stet, and the laws in proved.stet beside it.
3. Read the claims and laws in image, options, bins, picture, picture_scale and single_counts, those
   on `show` in single_snake and `each` in single_table, and the spec functions that they name.
4. The laws about freeing slots are `only_held_pairs_have_slots` in single_table and
   `just_needed_slots_are_taken` in strip_chained_slots. The second one's terms are in its proofs.
