// A mistake in what a planner wrote, in a file or on the command line.
pub data InputError { message: Text }
