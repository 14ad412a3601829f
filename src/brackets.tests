expect strip("Rest [spare] at [the lodge](x) [fixed]") == "Rest at [the lodge](x)"
