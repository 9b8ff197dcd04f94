// The terms of run's claims. Each is about the calls that the run has made so far.
part of main

// The report has been written whole, to the place that was asked for.
spec fn has_reported(options: Options) -> Bool {
  if options.report is some(saved) {
    Destinations.save_report(_, _, saved.path()) returned _
  } else {
    Stderr.write returned :done
  }
}

// However the passes arrive, this destination has been compared with their source, and is another.
spec fn spares_input(options: Options, path: Path?) -> Bool {
  safeguards.clash_with_input(options.file?.path(), path, _) returned none
}

// It's a pipe that -o names, or a device that takes the list.
spec fn may_open_in_place(options: Options, path: Path) -> Bool {
  (options.out is some(out) and last places.is_one_pipe(path, out.path()) returned true)
    or (options.disputes
      and spares_input(options, path)
      and last places.is_unknown_device(path) returned true)
}

// When they were last looked at, the picture or list wasn't going to the same regular file as the
// log, which is a saved report or, with no path, standard error.
spec fn is_apart_from(options: Options, log: Path?) -> Bool {
  last safeguards.stat_output(options.out?.path(), _) returned output
    and if output is some(target) and target.kind is :file {
      last safeguards.stat_log(log) returned found
        and not (found is some(file) and file.is_same_file(target))
    }
}

// Each of these three is true of just what's made from the stations that were read.
spec fn is_the_report(text: Str) -> Bool {
  last schedule.read returned stations and text == report.text(stations, timelines_of(stations))
}

spec fn is_the_picture(options: Options, image: ppm.Image) -> Bool {
  last schedule.read returned stations
    and image
      == picture.draw(timelines_of(stations), Columns { span: options.span }, options.row_height)
}

spec fn are_the_stations(listed: [Station]) -> Bool {
  last schedule.read returned stations and listed == stations
}
