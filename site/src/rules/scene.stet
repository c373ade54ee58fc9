// One move of the band, from wherever it stands into a chart. The page's rules are stated here.
import ../formations/layout { Layout }
import ./chart { Chart }
import ./field { Point }
import ./floor { Floor }
import ./grouping { Grouping, Label }
import ./routes
import ./survey { Survey }

// `starts` and `ends` have a point for each marcher.
pub type Scene {
  pub readonly chart: Chart,
  pub readonly grouping: Grouping,
  pub readonly layout: Layout,
  pub readonly floor: Floor,
  pub readonly starts: List<Point>,
  pub readonly ends: List<Point>,
}
  claim @starts.size == @ends.size and routes.has_room(@floor, @grouping.group_of)
  // Each group's spots are the ones that the formation laid out for that group.
  claim @floor.follows(@layout.plots.map(plot => plot.spots))
  // Each marcher ends on one of their own group's spots, and no two share one.
  claim routes.is_seating(@ends, @grouping.group_of, @floor)
  // Swapping two destinations within a group never shortens the total march.
  claim routes.is_settled(@starts, @ends, @grouping.group_of)

// Each respondent is exactly one marcher, whose group is the one for their answer, and the groups
// are laid out in the chart's own formation.
pub spec fn Scene.is_for(self, asked: Survey) -> Bool {
  @ends.size == asked.names.size
    and (every i in 0..asked.names.size { @label_of(i) == @chart.label_for(asked, i) })
    and @grouping == @chart.grouping(asked)
    and identical(@layout, @chart.lay_out(asked, @grouping.counts()))
}

pub fn Scene.new(asked: Survey, chart: Chart, starts: [Point]) -> Scene {
  require starts.size == asked.names.size
  claim result.chart == chart and result.starts == starts
  claim result.is_for(asked)

  grouping = chart.grouping(asked)
  layout = chart.lay_out(asked, grouping.counts())
  floor = Floor(layout.plots.map(plot => plot.spots))
  ends = routes.assign(starts, grouping.group_of, floor)
  Scene { chart, grouping, layout, floor, starts, ends }
}

// The band standing in its opening block, in the order of the answer sheets.
pub fn Scene.at_attention(asked: Survey) -> Scene {
  claim result.chart == :opening and result.is_for(asked)

  Scene(asked, :opening, Chart.opening.lay_out(asked, [asked.names.size]).plots[0].spots)
}

pub fn Scene.label_of(self, marcher: Size) -> Label {
  @grouping.labels[@grouping.group_of[marcher]]
}

// How far the whole band marches, in mils.
pub fn Scene.total(self) -> Int { routes.total(@starts, @ends) }

// How far it would march if each group's spots were handed out in the order of the answer sheets.
pub fn Scene.unplanned_total(self) -> Int {
  routes.total(@starts, routes.in_sheet_order(@grouping.group_of, @floor))
}
