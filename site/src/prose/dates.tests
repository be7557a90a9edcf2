fn at(reference: Str) -> Span { Span.from_reference(reference) else panic("no such passage") }

expect full(at("4")) == "Fourth century"
expect full(at("4.10")) == "Years 391–400"
expect full(at("1.1.1.1.1.1")) == "Dawn, 1 Thaw, Year 1"
expect full(at("9.10.10.12.30.7")) == "Bedtime, 30 Slush, Year 900"
expect short(at("4.5.3.2.22")) == "The 22nd"
expect short(at("4.5.3.2.12")) == "The 12th"
