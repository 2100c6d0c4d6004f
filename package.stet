stet 56 sha384:658c0ceddce032c2ec93ad0d6c2df790ca35b82e3f3ce2910de0543e517042ed50e513aa28f6096ac7d51be6bb79e9c1

// The sites that the page may load from or send to. It checks each address against this as it runs (stet doc NEEDS, Pages).
limits site
  may connect to self
  // A view that made its own sample could look up a verdict that nobody has reviewed.
  only site/src/desk may use site/src/sample/months.sample_for
  only site/src/desk may use site/src/sample/sample.Sample.cases_after
  // A view that saved for itself could skip the checks that an action makes.
  only site/src/actions may use site/src/saving.save_step
  only site/src/actions may use site/src/saving.replace_file, site/src/saving.erase_file

ui site/
