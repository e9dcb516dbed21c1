stet 55

// This file keeps the folder out of the package. Its code is for projects that have added the
// package, and the scripts in test/ and slow/ copy it to where it's run.
