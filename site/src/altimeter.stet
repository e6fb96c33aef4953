import ./journey
import ./words { signed }

pub view Altimeter() {
  <section class="altimeter" aria-label="Altimeter">
    <span class="eyebrow">"Altitude"</span>
    <strong class="altitude">{signed(journey.altitude)}</strong>
    <span class="tally">"{journey.tally.climbed} up − {journey.tally.descended} down"</span>
    <span class="forecast">{journey.weather.label}</span>
  </section>
}
