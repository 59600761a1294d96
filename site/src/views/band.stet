import ../drawing/viewport { Viewport }
import ../rules/span { Span }

// A box over some ticks, in a parent whose width shows `within`.
pub view Band(ticks: Span, within: Viewport, ...div) {
  live left = max(within.fraction_at(F64(ticks.from)), -0.1)
  live right = min(within.fraction_at(F64(ticks.to)), 1.1)

  if @left < @right {
    <div
      class="band"
      style.left="{100.0 * @left}%"
      style.width="{100.0 * (@right - @left)}%"
      ...
    ></div>
  }
}
