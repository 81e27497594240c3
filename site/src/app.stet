// Plans a radio link from a festival's site office to one of its bars.
import icons { Icon }
import widgets/tabs
import ./picture/days { Days }
import ./picture/side_view { SideView }
import ./results/banner { Banner }

view Page() {
  <div class="page">
    <header class="masthead">
      <h1><Icon name={icons.radio_tower}/>"Festival Radio Link Builder"</h1>
    </header>
    <main>
      <div class="overview">
        <Banner/>
        <tabs.Panel id="days" class="drawing"><SideView/></tabs.Panel>
        <Days/>
      </div>
    </main>
  </div>
}
