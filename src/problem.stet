// Why a call was refused. A case's number is the index of the event, the source, the sample or the
// mineral that's at fault.
pub type Problem =
  | no_layers
  | no_events
  | too_long(Size)
  | erodes_whole_column(Size)
  | below_column(Size)
  | no_grains(Size)
  | unknown_mineral(Size)
  | unknown_sample(Size)
  | too_many_grains(Size)
  | too_thick
  | no_stages(Size)
  | source_too_long(Size)
  | unknown_source(Size)
  | keeps_no_track(Size)

pub Problem is Shown {
  fn text(self) -> Text {
    match self {
      :no_layers => "the column has no layers"
      :no_events => "the history has no events"
      :too_long(event) => "events[{event}] takes the history past 5 billion years"
      :erodes_whole_column(event) => "events[{event}] erodes the whole column"
      :below_column(sample) => "samples[{sample}] is below the base of the column"
      :no_grains(sample) => "samples[{sample}] has no grains"
      :unknown_mineral(sample) => "samples[{sample}] has a grain whose mineral isn't in the list"
      :unknown_sample(sample) => "there's no samples[{sample}]"
      :too_many_grains(sample) => "samples[{sample}] has more than a million grains"
      :too_thick => "the column gets more than 72 billion kilometers thick"
      :no_stages(source) => "sources[{source}] has no stages"
      :source_too_long(source) => "sources[{source}] and the events last over 5 billion years"
      :unknown_source(sample) => "samples[{sample}] has a grain whose source isn't in the list"
      :keeps_no_track(mineral) => "minerals[{mineral}] can't keep a track for a year at 0 degrees"
    }
  }
}
