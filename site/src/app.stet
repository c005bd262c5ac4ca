// A rainfall calculator that weights each gauge by the land that's nearest to it.
import icons { Icon }
import ./district
import ./map { DistrictMap }
import ./readings { Readings }
import ./silent { SilentGauges }
import ./verdict { Verdict }

view Page() {
  <div class="page">
    <header class="masthead">
      <hgroup>
        <h1><Icon name={icons.cloud_rain}/>"Rain Over the Whole District"</h1>
        <p>
          "{district.name}, an invented district. Each gauge speaks for the land nearest to it."
        </p>
      </hgroup>
    </header>
    <main>
      <Readings/>
      <DistrictMap/>
      <div class="results"><Verdict/><SilentGauges/></div>
    </main>
  </div>
}
