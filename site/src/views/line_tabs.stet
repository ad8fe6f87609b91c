// A tab for each line, over a panel on the one that's selected.
import widgets/tabs
import ../rules/city { LineId }
import ../scene/palette
import ./swatch { Swatch }

pub view LineTabs(
  id: HtmlName,
  label: Str,
  lines: [LineId],
  selected: LineId,
  on.select: LineId,
  children: view(),
) {
  <tabs.Tabs
    id={id}
    class="line-tabs"
    aria-label={label}
    items={lines}
    selected={selected}
    on.select={on.select(value)}
  >
    view label(line) {
      <Swatch color={palette.of_line(line)}/>
      {line.title}
    }
  </tabs.Tabs>
  <tabs.Panel id={id} class="line-panel">children()</tabs.Panel>
}
