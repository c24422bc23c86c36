import widgets/range_slider { Range }
import ../rules/units { Span, dawn }
import ./words

pub fn range_of(span: Span) -> Range { Range { low: span.from / 60, high: span.to / 60 } }

pub fn span_of(hours: Range) -> Span { Span { from: hours.low * 60, to: hours.high * 60 } }

// Picks whole hours between dawn and the minute `until`.
pub view HoursField(label: Str, edit hours: Range, until: Int, ...div) {
  <div ...>
    <p>"{label} " <b>{words.span(span_of(@hours))}</b></p>
    <range_slider.Slider
      aria-label={label}
      min={dawn / 60}
      max={until / 60}
      low_label="From hour"
      high_label="Until hour"
      value={edit @hours}
    />
  </div>
}
