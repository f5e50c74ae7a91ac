// The four things to enter in a panel for one record. Every export is made of these.
import ../dns/names { Name }
import ../dns/records { Record }
import ./forms

pub data Fields { name: Text, kind: Text, value: Text, ttl: Text }

pub spec fn Fields.stand_for(self, record: Record, domain: Name) -> Bool {
  @name == forms.short(record.name, domain)
    and forms.completed(@name, domain) == record.name
    and @kind == forms.kind(record.value)
    and @value == forms.content(record.value)
    and @ttl == forms.ttl(record, "default")
}

pub fn of(record: Record, domain: Name) -> Fields {
  claim if names.has_short_form(record.name, domain) { result.stand_for(record, domain) }

  Fields {
    name: names.shorten(record.name, domain),
    kind: record.value.kind(),
    value: record.value.for_panel(),
    ttl: if record.ttl is some(seconds) { "{seconds}" } else { "default" },
  }
}
