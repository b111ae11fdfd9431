// The numbered puzzles. The generator made them, and they were picked by hand.
import ./puzzle { Puzzle }

pub data Level { title: Text, puzzle: Puzzle, lesson: Text? }

fn level(title: Str, text: Str, lesson: Text? = none) -> Level {
  Level { title, puzzle: Puzzle.parse(text) else panic("a level has to parse"), lesson }
}

pub const levels: List<Level> = [
  level(
    "Round the Back",
    "top_bottom plain plain yyVb/yYBb/RgGR/GgVb",
    lesson: "The two violet 2s are one region of just two cells, so they must touch. Press the ? above the board and then the one below it, to glue those edges.",
  ),
  level(
    "Out of Line",
    "top_bottom twisted plain GYbg/Rrrg/VVrV/BbYb",
    lesson: "The yellow 2s must touch, but they don't line up. Glue their edges anyway, and then give the seam a twist.",
  ),
  level(
    "Next Door",
    "top_left plain plain vvBy/vVRr/BRGg/Yrgg",
    lesson: "An edge can be glued to the one beside it, and the ghost turns to match. Start with the blue 2s.",
  ),
  level(
    "The Witness",
    "top_right plain twisted GGvV/RyYv/byBG/bRbG",
    lesson: "When in doubt, try on a world from the atlas. If a region can't be finished there, name it, and that world is ruled out.",
  ),
  level("Open Water", "top_left plain twisted rrgbv/RrBbB/GyyyO/ByyYV/vvoOv"),
  level(
    "Two Minds",
    "top_bottom twisted twisted gRbbv/GBbbY/ggOOg/yYrrR/vVBrg",
    lesson: "From here on, the clues alone may leave several worlds standing. Color the cells that they all agree on, and then look again.",
  ),
  level("Dead Reckoning", "top_bottom plain plain oVGgB/Yvvgy/rVYyY/roRrr/ooOGB"),
  level("False Coast", "top_right plain plain ObBVv/GBvvv/ybrRv/yyRBb/yyYGo"),
  level("The Long Way", "top_left twisted twisted TVGpPt/pYOpTt/GyoRrr/gyorbb/vvBRbT/vvbRBt"),
  level("Trade Winds", "top_left plain plain ttTGPp/toOyYG/ttRyyY/ggrbBV/pGrrvv/pGyRvv"),
  level("Three Rumors", "top_bottom plain twisted BoRppy/bORpPY/TVGggG/vvTttt/Vvotbb/OooppY"),
  level("Narrow Straits", "top_right plain twisted GRottt/bBOTtt/bBoYyY/BVvYrR/pPvrrr/ggvbPP"),
  level(
    "Far Shores",
    "top_left twisted plain vbbyyvv/rRBYYvS/Rrpppvs/YRPppvo/YGGtpVo/ygGtLLo/ggSTOoo",
  ),
  level(
    "Four Winds",
    "top_bottom twisted twisted SspPSLB/GsSsslb/ROTtllL/rootPrr/VVttprR/bbTTpgg/BbyYpgg",
  ),
  level(
    "Here Be Dragons",
    "top_left twisted twisted yyPpPBy/yPppSbb/OooSssl/PVrRrlL/VvVrrgg/VvvBbbG/YTttTby",
  ),
  level(
    "World's End",
    "top_right plain twisted PosSrRr/llLlrrG/lBBlLGG/vVbGggG/ypbBooo/YpBvToO/pppVtTP",
  ),
]

pub fn level_of(puzzle: Puzzle) -> Int? { levels.find_where(it => it.puzzle == puzzle) }
