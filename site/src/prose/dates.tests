import ../helpers { span_at }

expect full(span_at("4")) == "Fourth century"
expect full(span_at("4.10")) == "Years 391–400"
expect full(span_at("1.1.1.1.1.1")) == "Dawn, 1 Thaw, Year 1"
expect full(span_at("9.10.10.12.30.7")) == "Bedtime, 30 Slush, Year 900"
expect short(span_at("4.5.3.2.22")) == "The 22nd"
expect short(span_at("4.5.3.2.12")) == "The 12th"
