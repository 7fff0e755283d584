# Shell functions for the scripts that try the package from a separate project. Source this file
# from the top of the package.

package=$PWD

# Moves to an empty folder, which is removed when the script ends.
enter_empty_folder() {
  folder=$(mktemp -d)
  trap 'rm -rf "$folder"' EXIT
  cd "$folder"
}

# Moves to a new project that can import local/fusion. The script then writes its src/main.stet.
enter_importing_project() {
  enter_empty_folder
  stet new . tool empty
  stet add "$package" local/fusion
}
