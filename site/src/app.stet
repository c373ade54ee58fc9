import widgets/tooltips { Tooltips }
import ./views/survey_form { SurveyForm }
import ./director
import ./plume
import ./presenting
import ./rules/performance { Performance }
import ./views/chart_editor { ChartEditor }
import ./views/controls { Controls }
import ./views/distance_panel { DistancePanel }
import ./views/plume_panel { PlumePanel }
import ./views/running_order { RunningOrder }
import ./views/stage { Stage }

// The plume is only put on someone when a wearer is chosen, or when a survey is read.
claim never uses Performance.put_plume_on except [
  plume.give_to,
  plume.take_off,
  director.load,
  director.restore,
]

view Page() {
  <div class="page dark" class.presenting={presenting.is_on} on.keydown={controls.press(event)}>
    <header class="masthead">
      <hgroup>
        <h1>"The Survey Marching Band"</h1>
        <p>
          "Every answer sheet is a marcher. "
          if director.is_example { "This is a made-up example: " } else { "Your survey: " }
          "{director.asked.summary()}."
        </p>
      </hgroup>
      <SurveyForm/>
    </header>
    <main>
      <Stage/>
      <Controls/>
      <PlumePanel/>
    </main>
    <aside><RunningOrder/> <ChartEditor/> <DistancePanel/></aside>
    <Tooltips/>
  </div>
}
