// Keeps an output from replacing an input or another output, by whatever name it's reached. A write
// that failed halfway would cost the only copy.
#pragma once

#include <sys/stat.h>

#include <filesystem>
#include <map>
#include <optional>
#include <stdexcept>
#include <string>

// Returns where a write to this path would go. It follows a link even to a file that isn't there yet.
inline std::filesystem::path destination_of(const std::string &path) {
  namespace fs = std::filesystem;
  fs::path destination = fs::absolute(path);
  while (!fs::exists(destination) && fs::is_symlink(destination)) {
    destination = destination.parent_path() / fs::read_symlink(destination);
  }

  return destination;
}

class FilesInUse {
 public:
  // Add every input before the first output.
  void add_input(const std::string &path) {
    if (const auto id = identify(path)) names_.emplace(*id, path);
  }

  void add_output(const std::string &path) {
    const auto id = identify(path);
    if (!id) return;

    const auto [entry, is_new] = names_.emplace(*id, path);
    if (!is_new) throw std::runtime_error(path + " would replace " + entry->second);
  }

 private:
  // Returns the same text for each of a file's names, or none for a device, such as /dev/null, which
  // holds nothing.
  static std::optional<std::string> identify(const std::string &path) {
    struct stat file;
    if (stat(path.c_str(), &file) != 0) return std::filesystem::weakly_canonical(destination_of(path)).string();
    if (!S_ISREG(file.st_mode)) return std::nullopt;
    return std::to_string(file.st_dev) + ":" + std::to_string(file.st_ino);
  }

  std::map<std::string, std::string> names_;
};
