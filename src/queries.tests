expect figure(none) == "unknown"
expect figure(0.0) == "0"
expect figure(0.5) == "0.5"
expect figure(2.0 / 3.0) == "0.6667"
expect figure(100.0) == "100"
expect figure(123_456.7) == "123457"
expect figure(1.0 / 3e9) == "0.0000000003333"
